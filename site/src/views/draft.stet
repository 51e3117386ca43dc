// The letter that you're writing, and the news that you could put in it.
import icons { Icon }
import ../rules/calendar { WritingYear }
import ../rules/diary { news_of }
import ../rules/facts { Tone }
import ../rules/letter { Line, max_lines, max_questions }
import ../state
import ../words/phrases { phrases }
import ../words/prose { line_text }
import ../words/tidings { tiding }

pub view Draft(year: WritingYear) {
  <div class="draft">
    <header><p>"Dear Hess,"</p><p class="dateline">"Devon, {year}"</p></header>
    <ol tabindex="-1">
      for at in 0..max_lines {
        if state.letter.lines.get(at) is some(line) {
          <Written line={line} year={year}/>
        } else {
          <li class="blank">
            if at == state.letter.lines.size { {@hint} }
          </li>
        }
      }
    </ol>
    <div class="news" role="group" aria-labelledby="news-heading">
      <h3 id="news-heading">"Your news this year. You may share one piece."</h3>
      for tone in Tone.all { <Offer year={year} tone={tone}/> }
    </div>
  </div>
}

live hint = if state.letter.question_count() == max_questions {
  "No room for another question. Assume or share."
} else if state.letter.lines.is_empty() {
  "Ask or assume something from your picture."
} else {
  "Room for {(max_lines - state.letter.lines.size).with_noun("more line", "more lines")}."
}

view Written(line: Line, year: WritingYear) {
  live text = line_text(line, year)

  <li class="written">
    <span>{@text}</span>
    <button
      class="ghost icon small"
      aria-label="Strike out: {@text}"
      on.click={state.make(:toggle(line))}
    >
      <Icon name={icons.x}/>
    </button>
  </li>
}

view Offer(year: WritingYear, tone: Tone) {
  live line = Line.share(news_of(year, tone))
  live is_written = state.letter.lines.has(@line)
  live kind = if tone == :glad { "Good news" } else { "Bad news" }

  <button
    class="plain offer offer-{tone.name}"
    aria-pressed={@is_written}
    disabled={not @is_written and not state.letter.has_room_for(@line)}
    on.click={state.make(:toggle(@line))}
  >
    <Icon name={if tone == :glad { icons.sun } else { icons.cloud_rain }}/>
    <span>
      <small>"{@kind} · {phrases(news_of(year, tone).topic).label}"</small>
      <span class="tiding">{tiding(year, tone).text}</span>
    </span>
  </button>
}
