// Each fact in your picture, beside what turns out to be so.
import icons { Icon }
import ../rules/facts { Topic }
import ../rules/visit { Visit }
import ../words/wording { wording }
import ./side_by_side { Row, SideBySide, Words }

pub view Comparison(visit: Visit) {
  live rows = Topic.all.map(topic => Row {
    topic,
    learned: visit.picture.note(topic).learned,
    is_right: visit.is_right_about(topic),
  })

  <SideBySide
    class="comparison"
    rows={@rows}
    label="Your picture and the woman"
    believed_heading="Your picture"
    actual_heading="Hester"
    sorts_by_year={true}
  >
    view believed(topic) {
      note = visit.picture.note(topic)
      <span class.denied={note.denied is not none}><Words text={wording(note.fact).summary}/></span>
    }
    view actual(topic) {
      is_right = visit.is_right_about(topic)
      <span class="marked">
        <span role="img" aria-label={if is_right { "Right" } else { "Wrong" }}>
          <Icon name={if is_right { icons.check } else { icons.x }}/>
        </span>
        <Words text={wording(visit.woman().about(topic)).summary}/>
      </span>
    }
  </SideBySide>
}
