import ../words/prose { Sheet, greeting, signature }

// One of her air letters. The lines of yours that she's answering are pencilled in above.
pub view HerLetter(sheet: Sheet) {
  <article class="air-letter mood-{sheet.openness.name}">
    <header>
      <p class="greeting">{greeting(sheet.openness)}</p>
      <p class="postmark"><span>"Nelson N.Z."</span><b>"{sheet.year}"</b></p>
    </header>
    for at, passage in sheet.passages key at {
      if passage.answering is some(line) { <p class="answering">"You wrote: “{line}”"</p> }
      if passage.text is some(text) {
        <p class="passage ink-{passage.ink.name}"><span>{text}</span></p>
        if passage.ink == :touched { <p class="chord">"Your news struck a chord."</p> }
      } else {
        <p class="silence">"She says nothing about this."</p>
      }
    }
    <footer>
      <p class="mood">"She is " <b>{sheet.openness.name}</b></p>
      <p class="signature">{signature(sheet.openness)}</p>
    </footer>
    if sheet.postscript is some(words) { <p class="postscript">"P.S. {words}"</p> }
  </article>
}
