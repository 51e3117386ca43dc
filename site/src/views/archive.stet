import widgets/dialog
import ../rules/game { Exchange }
import ../words/prose { centimetres, glaze_name, line_text, sheet_of }
import ./her_letter { HerLetter }
import ./shield { ShieldedButton }

// One year's letter of yours and her answer, to read again. `exchanges` is the whole
// correspondence, and `children` go above the letters.
pub view OldLetters(
  exchange: Exchange,
  exchanges: List<Exchange>,
  on.close,
  children: view() = view() {},
) {
  live year = exchange.reply.year
  live lid = exchange.parcel.lid

  <dialog.Dialog class="old-letters" aria-label="The letters of {@year}" on.close={on.close()}>
    <header>
      <h2>"The letters of {@year}"</h2>
      <ShieldedButton class="small" on.click={on.close()}>"Put them back"</ShieldedButton>
    </header>
    children()
    <div class="pair">
      <div class="yours">
        <p class="dear">"Dear Hess,"</p>
        for at, line in exchange.parcel.letter.lines key at {
          <p class="line">{line_text(line, @year)}</p>
        }
        <p class="enclosed">
          "I enclose a lid, {centimetres(@lid.width)} across, in {glaze_name(@lid.glaze)}."
        </p>
        <p class="signed">"Frankie"</p>
      </div>
      <HerLetter sheet={sheet_of(exchange, exchanges)}/>
    </div>
  </dialog.Dialog>
}
