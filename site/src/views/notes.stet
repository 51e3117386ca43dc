// Your picture of her as a list of dated facts, each of which you can ask about or assume.
import icons { Icon }
import ../rules/facts { Topic }
import ../rules/letter { Line }
import ../rules/picture { Measure, Note, Picture }
import ../state
import ../words/phrases { phrases }
import ../words/prose { centimetres }
import ../words/wording { wording }

pub view Notes(picture: Picture) {
  live latest = state.game.latest_year()

  <ul class="notes">
    for topic in Topic.all {
      note = picture.note(topic)
      label = phrases(topic).label
      <li
        class="note note-{topic.name}"
        class.fresh={note.learned == @latest and not state.game.exchanges.is_empty()}
      >
        <div class="what">
          <small>
            <span class="topic">{label}</span>
            if since_text(note) is some(text) { <span class="since">{text}</span> }
          </small>
          <Summary note={note}/>
        </div>
        <span class="year" data-tip="The year that you learned it">"{note.learned}"</span>
        if not state.game.is_over() {
          <Choice line={:ask(topic)} name="Ask: {label}">"Ask"</Choice>
          <Choice line={:assume(note.fact)} name="Assume: {label}">"Assume"</Choice>
        }
      </li>
      if topic == :bowls { <BowlSize measure={picture.measure}/> }
    }
  </ul>
}

// This is an item of its own, since her rims creep even while the kind of bowl is "still so".
view BowlSize(measure: Measure) {
  <li class="measure">
    <small class="topic">"Bowl size "</small>
    <span>"{centimetres(measure.rim)} in {measure.learned}"</span>
  </li>
}

// What she has said of the fact since you learned it, if anything.
fn since_text(note: Note) -> Text? {
  if note.denied is some(year) { return "no longer so in {year}" }
  if note.heard > note.learned { "still so in {note.heard}" } else { none }
}

view Summary(note: Note) {
  <p class="summary">
    if note.denied is none {
      {wording(note.fact).summary}
    } else {
      <s>{wording(note.fact).summary}</s>
    }
    if note.fact.tone == :sore {
      <span class="sore" role="img" aria-label="A sore subject" data-tip="A sore subject">
        <Icon name={icons.cloud_rain}/>
      </span>
    }
  </p>
}

view Choice(line: Line, name: Str, children: view()) {
  live is_written = state.letter.lines.has(line)
  live is_repeat = not line.is_question() and state.game.remembered().any(it => it.lines.has(line))

  <button
    class="small"
    class.repeat={@is_repeat}
    data-tip={if @is_repeat { "You said this lately, so it will count for less." } else { none }}
    aria-label={name}
    aria-pressed={@is_written}
    disabled={not @is_written and not state.letter.has_room_for(line)}
    on.click={state.make(:toggle(line))}
  >
    children()
  </button>
}
