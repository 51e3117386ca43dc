// Her picture of you, beside what has really become of you.
import fields
import extra/data_table
import ../rules/diary { last_news_on }
import ../rules/facts { Topic }
import ../rules/game { Exchange }
import ../rules/impression { impression_of }
import ../words/phrases { phrases }
import ../words/tidings { tiding }
import ./comparison { Words }

// `pictured` and its two years are none if she never heard.
pub data Row {
  topic: Text,
  pictured: Text?,
  pictured_year: Int?,
  learned: Int?,
  actual: Text,
  actual_year: Int,
}

pub Row is fields.Fields

fn row_of(topic: Topic, exchanges: [Exchange]) -> Row {
  (hers, last) = (impression_of(topic, exchanges), last_news_on(topic))
  Row {
    topic: phrases(topic).label,
    pictured: hers.map(it => Text(tiding(it.piece).text)),
    pictured_year: hers?.piece.year,
    learned: hers?.learned,
    actual: tiding(last).text,
    actual_year: last.year,
  }
}

pub view HerPicture(exchanges: List<Exchange>) {
  live rows = Topic.all.map(topic => row_of(topic, exchanges))
  live columns = [
    data_table.column("topic", "Subject", sortable: false),
    data_table.column("pictured", "Her picture", sortable: false),
    data_table.column("learned", "Learned in", sortable: false),
    data_table.column("actual", "Your last news", sortable: false),
  ]
  live table = data_table.table(@rows, row => row.topic, @columns)

  <data_table.Table table={@table} label="Her picture of you" class="her-picture">
    view cell(row, field) {
      match field {
        "topic" => <span class="caption">{row.topic}</span>
        "pictured" => <div class="she-has">
          if (row.pictured, row.pictured_year) is (some(text), some(year)) {
            <Dated text={text} year={year}/>
          } else {
            <span class="never">"She never heard."</span>
          }
        </div>
        "learned" => if row.learned is some(year) { <span class="she-learned">"{year}"</span> }
        else => <div class="you-have" class.missed={row.pictured_year != row.actual_year}>
          <Dated text={row.actual} year={row.actual_year}/>
        </div>
      }
    }
  </data_table.Table>
}

view Dated(text: Str, year: Int) {
  <small>"{year}:"</small>" "<Words text={text}/>
}
