// The things that she wrote down and never posted.
import ../rules/visit { Spell }
import ../words/wording { wording }

pub view Slips(spells: List<Spell>) {
  if spells.is_empty() {
    <p class="lead">"You look under every lid, and find nothing. She told you all her secrets."</p>
  } else {
    <p class="lead">
      "Some of the pots have slips of paper in them. “I did write it down,” she says."
    </p>
    <ul>
      for spell in spells key spell.fact {
        <li><p class="slip">{wording(spell.fact).news}</p><small>"{spell.from}"</small></li>
      }
    </ul>
  }
}
