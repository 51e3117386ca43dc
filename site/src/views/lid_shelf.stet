// The lids that you've sent so far. Each opens that year's letters.
import ../art/shelf_pieces { LoneLid }
import ../rules/game { Exchange }
import ../words/prose { centimetres }
import ./archive { OldLetters }

pub view LidShelf(exchanges: List<Exchange>) {
  var opened: Int? = none

  <div class="lid-shelf">
    if exchanges.is_empty() { <p>"None yet. Each will stand here, to scale."</p> }
    for at, exchange in exchanges key at {
      name = "{exchange.reply.year}: a lid of {centimetres(exchange.parcel.lid.width)}"
      <button class="plain" aria-label={name} data-tip={name} on.click={@opened = at}>
        <LoneLid lid={exchange.parcel.lid}/>
        <span>"’{exchange.reply.year % 100}"</span>
      </button>
    }
  </div>
  if @opened is some(at) and exchanges.get(at) is some(exchange) {
    <OldLetters exchange={exchange} exchanges={exchanges} on.close={@opened = none}/>
  }
}
