// Her forty bowls under your forty lids. Each opens that year's letters.
import ../art/pottery { bowl_of }
import ../art/shelf_pieces { Pot }
import ../rules/game { Exchange }
import ../rules/visit { Visit }
import ../words/prose { centimetres }
import ../words/seats { seat_words }
import ./archive { OldLetters }
import ./shelf { ShelfPlace, ShelfYear }

fn describe(exchange: Exchange, visit: Visit) -> Text {
  (lid, rim) = (exchange.parcel.lid, visit.life_in(exchange.reply.year).rim)
  "Her bowl is {centimetres(rim)}. Your lid is {centimetres(lid.width)}, and {seat_words(lid.seat_on(rim)).verb}."
}

pub view PotShelf(visit: Visit) {
  var opened: Int? = none

  <section aria-label="The shelf">
    <div class="pot-shelf">
      for at, exchange in visit.exchanges key at {
        (year, lid) = (exchange.reply.year, exchange.parcel.lid)
        bowl = bowl_of(visit.life_in(year))
        name = "{year}: {describe(exchange, visit)}"
        <ShelfPlace class="place" name={name} on.click={@opened = at}>
          <Pot bowl={bowl} lid={lid}/>
          <ShelfYear class="edge" fits={lid.seat_on(bowl.rim) == :fits}>"{year}"</ShelfYear>
        </ShelfPlace>
      }
    </div>
    <p class="note">
      "She has kept them all. A gilded year is a lid that fits. Lift any lid to read that year’s letters."
    </p>
  </section>
  if @opened is some(at) {
    exchange = visit.exchanges[at]
    <OldLetters exchange={exchange} exchanges={visit.exchanges} on.close={@opened = none}>
      <div class="lifted">
        <Pot bowl={bowl_of(visit.life_in(exchange.reply.year))} lid={exchange.parcel.lid}/>
        <p>{describe(exchange, visit)}</p>
      </div>
    </OldLetters>
  }
}
