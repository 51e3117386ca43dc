// The things that she wrote down and never posted.
import ../rules/visit { Chapter }
import ../words/wording { wording }

pub view Slips(chapters: List<Chapter>) {
  if chapters.is_empty() {
    <p class="lead">"You look under every lid, and find nothing. She told you all her secrets."</p>
  } else {
    <p class="lead">
      "Some of the pots have slips of paper in them. “I did write it down,” she says."
    </p>
    <ul>
      for chapter in chapters key chapter.fact {
        <li><p class="slip">{wording(chapter.fact).news}</p><small>"{chapter.from}"</small></li>
      }
    </ul>
  }
}
