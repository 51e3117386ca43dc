// Her picture of you, beside what has really become of you.
import ../rules/diary { Piece, last_news_on }
import ../rules/facts { Topic }
import ../rules/game { Exchange }
import ../rules/impression { impression_of }
import ../words/tidings { tiding }
import ./side_by_side { Row, SideBySide, Words }

pub view HerPicture(exchanges: List<Exchange>) {
  live impressions = Topic.all.map(topic => impression_of(topic, exchanges))
  live rows = Topic.all.map(topic => {
    hers = @impressions[Int(topic)]
    Row { topic, learned: hers?.learned, is_right: hers?.piece == last_news_on(topic) }
  })

  <SideBySide
    class="her-picture"
    rows={@rows}
    label="Her picture of you"
    believed_heading="Her picture"
    actual_heading="Your last news"
  >
    view believed(topic) {
      if @impressions[Int(topic)] is some(hers) {
        <Dated piece={hers.piece}/>
      } else {
        <span class="never">"She never heard."</span>
      }
    }
    view actual(topic) { <Dated piece={last_news_on(topic)}/> }
  </SideBySide>
}

view Dated(piece: Piece) {
  <span class="dated"><small>"{piece.year}:"</small>" "<Words text={tiding(piece).text}/></span>
}
