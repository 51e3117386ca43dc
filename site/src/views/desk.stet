// Where you spend the forty years: her last letter, your picture of her, and your next letter.
import icons { Icon }
import ../art/portrait { Likeness, Portrait }
import ../rules/calendar { WritingYear }
import ../state
import ../words/prose { first_sheet, sheet_of }
import ./draft { Draft }
import ./her_letter { HerLetter }
import ./lid_shelf { LidShelf }
import ./notes { Notes }
import ./shield { ShieldedButton }
import ./wheel { Wheel }

pub view Desk() {
  live exchanges = state.game.exchanges
  live sheet = @exchanges.last().map(latest => sheet_of(latest, @exchanges)) else first_sheet()
  live likeness = Likeness.from_picture(state.game.picture, @sheet.year, @sheet.openness)

  <main class="desk">
    <section id="latest" tabindex="-1" aria-label="Her latest letter">
      <h2 class="caption">"Her letter"</h2>
      <HerLetter key={@sheet.year} sheet={@sheet}/>
    </section>
    <section class="pictured">
      <h2 class="caption">"Your picture of her"</h2>
      <div class="picture">
        <Portrait likeness={@likeness} label="Hester as you picture her. Old news is faded."/>
        <Notes picture={state.game.picture}/>
      </div>
    </section>
    <section class="parcel">
      if state.game.is_over() { <Departure/> } else { <Packing year={@sheet.year + 1}/> }
    </section>
    <section class="sent">
      <header>
        <h2 class="caption">"Lids you’ve sent"</h2>
        if not @exchanges.is_empty() {
          <p class="tally">"{state.game.lids_known_to_fit()} of {@exchanges.size} fit"</p>
        }
      </header>
      <LidShelf exchanges={@exchanges}/>
    </section>
  </main>
}

view Packing(year: WritingYear) {
  fn post() {
    state.make(:post)
    Window.focus("latest")
  }

  <h2 class="caption">"Your parcel"</h2>
  <Draft year={year}/>
  <Wheel picture={state.game.picture} is_crowded={state.game.pending_postscript() is not none}/>
  <ShieldedButton class="primary post" disabled={state.letter.lines.is_empty()} on.click={post()}>
    <Icon name={icons.ship}/>"Post the parcel"
  </ShieldedButton>
}

view Departure() {
  <h2 class="caption">"Your ticket"</h2>
  <div class="ticket">
    <p>"Forty lids, and forty letters. The kiln is cold and your case is in the hall."</p>
    <p>"Take a last look at your picture of her. You’re about to meet the original."</p>
    <ShieldedButton class="primary post" on.click={state.make(:arrive)}>
      <Icon name={icons.plane}/>"Go and see her"
    </ShieldedButton>
  </div>
}
