// The lids that you've sent so far, marked by how they sat. Each opens that year's letters.
import ../art/shelf_pieces { LoneLid }
import ../rules/game { Exchange }
import ../rules/lid { Seat }
import ../words/prose { centimetres }
import ./archive { OldLetters }

table mark(seat: Seat) -> Str? {
  :falls_in  => "−−"
  :rattles   => "−"
  :fits      => none
  :overhangs => "+"
  :swamps    => "++"
}

table in_words(seat: Seat) -> Str {
  :falls_in  => "far too small"
  :rattles   => "a little small"
  :fits      => "a good fit"
  :overhangs => "a little big"
  :swamps    => "far too big"
}

pub view LidShelf(exchanges: List<Exchange>) {
  var opened: Int? = none

  <div class="lid-shelf">
    if exchanges.is_empty() { <p>"None yet. Each will stand here, to scale."</p> }
    for at, exchange in exchanges key at {
      (year, lid, seat) = (exchange.reply.year, exchange.parcel.lid, exchange.known_seat())
      words = seat.map(in_words) else "she didn’t say how it sat"
      name = "{year}: a lid of {centimetres(lid.width)}, {words}"
      <button class="plain" aria-label={name} data-tip={name} on.click={@opened = at}>
        <LoneLid lid={lid}/>
        <span class.fits={seat == :fits}>
          "’{year % 100}"
          if seat is some(known) and mark(known) is some(signs) { <b>{signs}</b> }
        </span>
      </button>
    }
  </div>
  if @opened is some(at) and exchanges.get(at) is some(exchange) {
    <OldLetters exchange={exchange} exchanges={exchanges} on.close={@opened = none}/>
  }
}
