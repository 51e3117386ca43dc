// The visit's two tables. Each sets one sister's picture of the other beside what is so, with a row
// for each subject.
import fields
import extra/data_table
import ../rules/facts { Topic }
import ../words/phrases { phrases }

// `learned` is none if the picture has nothing on the subject.
pub data Row { topic: Topic, learned: Int?, is_right: Bool }

pub Row is fields.Fields

pub view SideBySide(
  rows: List<Row>,
  label: Str,
  believed_heading: Str,
  actual_heading: Str,
  believed: view(Topic),
  actual: view(Topic),
  sorts_by_year: Bool = false,
  ...div,
) {
  live columns = [
    data_table.column("topic", "Subject", sortable: false),
    data_table.column("believed", believed_heading, sortable: false, has_data: false),
    data_table.column("learned", "Learned in", sortable: sorts_by_year),
    data_table.column("actual", actual_heading, sortable: false, has_data: false),
  ]
  live table = data_table.table(rows, row => Text(row.topic.name), @columns)

  <data_table.Table table={@table} label={label} class="side-by-side" ...>
    view cell(row, field) {
      match field {
        "topic" => <span class="caption">{phrases(row.topic).label}</span>
        "believed" => <span class="believed">believed(row.topic)</span>
        "learned" => if row.learned is some(year) { <span class="learned">"{year}"</span> }
        else => <span class="actual" class.wrong={not row.is_right}>actual(row.topic)</span>
      }
    }
  </data_table.Table>
}

// Each word is an element, so that it can be kept whole, even at a hyphen.
pub view Words(text: Str) {
  <span>
    for at, word in text.words().list() key at {
      if at > 0 { " " }
      <span class="word">{word}</span>
    }
  </span>
}
