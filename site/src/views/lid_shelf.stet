// The lids that you've sent so far, marked by how they sat. Each opens that year's letters.
import ../art/shelf_pieces { LoneLid }
import ../rules/game { Exchange }
import ../words/prose { centimetres }
import ../words/seats { no_verdict, seat_words }
import ./archive { OldLetters }
import ./shelf { ShelfPlace, ShelfYear }

pub view LidShelf(exchanges: List<Exchange>) {
  var opened: Int? = none

  <div class="lid-shelf">
    if exchanges.is_empty() { <p>"None yet. Each will stand here, to scale."</p> }
    for at, exchange in exchanges key at {
      (year, lid, seat) = (exchange.reply.year, exchange.parcel.lid, exchange.known_seat())
      words = seat.map(seat_words)
      name = "{year}: a lid of {centimetres(lid.width)}, {words?.verdict else no_verdict}"
      <ShelfPlace class="place" name={name} on.click={@opened = at}>
        <LoneLid lid={lid}/>
        <ShelfYear class="edge" fits={seat == :fits}>
          "’{year % 100}"
          if words?.mark is some(signs) { <b>{signs}</b> }
        </ShelfYear>
      </ShelfPlace>
    }
  </div>
  if @opened is some(at) and exchanges.get(at) is some(exchange) {
    <OldLetters exchange={exchange} exchanges={exchanges} on.close={@opened = none}/>
  }
}
