// Each fact in your picture, beside what turns out to be so.
import fields
import icons { Icon }
import extra/data_table
import ../rules/facts { Topic }
import ../rules/visit { Visit }
import ../words/phrases { phrases }
import ../words/wording { wording }

pub data Row {
  topic: Text,
  pictured: Text,
  learned: Int,
  actual: Text,
  is_right: Bool,
  was_denied: Bool,
}

pub Row is fields.Fields

fn row_of(topic: Topic, visit: Visit) -> Row {
  note = visit.picture.note(topic)
  Row {
    topic: phrases(topic).label,
    pictured: wording(note.fact).summary,
    learned: note.learned,
    actual: wording(visit.woman().about(topic)).summary,
    is_right: visit.is_right_about(topic),
    was_denied: note.denied is not none,
  }
}

pub view Comparison(visit: Visit) {
  live rows = Topic.all.map(topic => row_of(topic, visit))
  live columns = [
    data_table.column("topic", "Subject", sortable: false),
    data_table.column("pictured", "Your picture", sortable: false),
    data_table.column("learned", "Learned in"),
    data_table.column("actual", "Hester", sortable: false),
  ]
  live table = data_table.table(@rows, row => row.topic, @columns)

  <data_table.Table table={@table} label="Your picture and the woman" class="comparison">
    view cell(row, field) {
      match field {
        "topic" => <span class="caption">{row.topic}</span>
        "pictured" => <span class="pictured-fact" class.denied={row.was_denied}>
          <Words text={row.pictured}/>
        </span>
        "learned" => <span class="learned">"{row.learned}"</span>
        else => {
          <span class="actual" class.wrong={not row.is_right}>
            <span role="img" aria-label={if row.is_right { "Right" } else { "Wrong" }}>
              <Icon name={if row.is_right { icons.check } else { icons.x }}/>
            </span>
            <Words text={row.actual}/>
          </span>
        }
      }
    }
  </data_table.Table>
}

// Each word is an element, so that it can be kept whole, even at a hyphen.
pub view Words(text: Str) {
  <span>
    for at, word in text.words().list() key at {
      if at > 0 { " " }
      <span class="word">{word}</span>
    }
  </span>
}
