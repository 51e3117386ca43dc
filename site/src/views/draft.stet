// The letter that you're writing, and the news that you could put in it.
import icons { Icon }
import ../rules/calendar { WritingYear }
import ../rules/diary { Piece }
import ../rules/facts { Tone, Topic }
import ../rules/letter { Line, max_lines, max_questions }
import ../state
import ../words/phrases { phrases }
import ../words/prose { line_text, postscript_text }
import ../words/tidings { tiding }

pub view Draft(year: WritingYear) {
  live answers = Tone.all.filter_map(tone => state.game.answer_on_offer(tone))
  live other_news = Tone.all.map(tone => Piece { year, tone }).filter(it => not @answers.has(it))

  <div class="draft">
    <header><p>"Dear Hess,"</p><p class="dateline">"Devon, {year}"</p></header>
    <ol tabindex="-1">
      for at in 0..max_lines {
        if state.letter.lines.get(at) is some(line) {
          <Written line={line} year={year}/>
        } else {
          <li class="blank">
            if at == state.letter.lines.size { {@hint} }
          </li>
        }
      }
    </ol>
    if state.game.pending_postscript() is some(topic) {
      <Answers topic={topic} answers={@answers} year={year}/>
    }
    <div class="news" role="group" aria-labelledby="news-heading">
      <h3 id="news-heading">
        if @answers.is_empty() {
          "Your news this year. You may share one piece."
        } else {
          "Or share this year’s news instead."
        }
      </h3>
      for piece in @other_news key piece.tone { <Offer piece={piece} year={year}/> }
    </div>
  </div>
}

// Her postscript again, and the news that you could answer it with.
view Answers(topic: Topic, answers: List<Piece>, year: WritingYear) {
  <div class="answers" role="group" aria-labelledby="answers-heading">
    <h3 id="answers-heading">"Her question · {phrases(topic).label}"</h3>
    <p class="asked">"“{postscript_text(topic, year - 1)}”"</p>
    for piece in answers key piece.tone { <Offer piece={piece} year={year}/> }
    if answers.is_empty() {
      <p class="nothing">"You have nothing to tell her on this subject."</p>
    }
  </div>
}

live hint = if state.letter.question_count() == max_questions {
  "No room for another question. Assume or share."
} else if state.letter.lines.is_empty() {
  "Ask or assume something from your picture."
} else {
  "Room for {(max_lines - state.letter.lines.size).with_noun("more line", "more lines")}."
}

view Written(line: Line, year: WritingYear) {
  live text = line_text(line, year)

  <li class="written">
    <span>{@text}</span>
    <button
      class="ghost icon small"
      aria-label="Strike out: {@text}"
      on.click={state.make(:toggle(line))}
    >
      <Icon name={icons.x}/>
    </button>
  </li>
}

// `year` is the letter's.
view Offer(piece: Piece, year: WritingYear) {
  live line = Line.telling(piece, year)
  live is_written = state.letter.lines.has(@line)
  live kind = if piece.tone == :glad { "Good news" } else { "Bad news" }
  live source = if @line is :recall(_) {
    "From your diary, {piece.year}"
  } else {
    Text(phrases(piece.topic()).label)
  }

  <button
    class="plain offer offer-{piece.tone.name}"
    aria-pressed={@is_written}
    disabled={not @is_written and not state.letter.has_room_for(@line)}
    on.click={state.make(:toggle(@line))}
  >
    <Icon name={if piece.tone == :glad { icons.sun } else { icons.cloud_rain }}/>
    <span>
      <small>"{@kind} · {@source}"</small>
      <span class="tiding">{tiding(piece).text}</span>
    </span>
  </button>
}
