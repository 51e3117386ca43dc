// How to play, in short for the first screen and in full for the dialog.
import widgets/dialog
import ../state
import ./shield { ShieldedButton }

pub view WaysToWrite() {
  <dl class="ways">
    <div>
      <dt>"Ask"</dt>
      <dd>"She may tell you what has changed. But questions alone won’t keep her close."</dd>
    </div>
    <div>
      <dt>"Assume"</dt>
      <dd>"If it’s still true, she feels known. If it’s who she used to be, she grows guarded."</dd>
    </div>
    <div>
      <dt>"Share"</dt>
      <dd>"Joy answers joy, and trouble answers trouble. Good news hurts where her own is bad."</dd>
    </div>
  </dl>
}

pub view Guide(on.close) {
  <dialog.Dialog class="guide" aria-label="How it works" on.close={on.close()}>
    // The focus would otherwise go to the button, and scroll a small window to the end.
    <h2 tabindex="-1" autofocus>"How it works"</h2>
    <p>
      "A letter has room for three lines. Two at most can be questions, and one can be your own news."
    </p>
    <WaysToWrite/>
    <p>
      <b>"She goes by your last three letters. "</b>
      "The better they fit her life, the more she’ll say: she may be closed, guarded, warm or confiding. "
      "A true assumption counts for less if it was in either of your last two letters."
    </p>
    <p>
      <b>"If she has gone cold, "</b>
      "ask about her bowls or her glaze, which she’ll always answer, and assume them in your next letter."
    </p>
    <p>
      <b>"Your picture changes only when she writes. "</b>
      "Each fact shows the year that you learned it, and fades from the drawing while she doesn’t mention it. "
      "A rain cloud marks a sore subject."
    </p>
    <p>
      <b>"Her postscript is a hint. "</b>
      "Unless she’s closed, she may end by asking about your life, though never twice running. "
      "She asks what’s on her mind: of the subjects that you have wrong or struck out, the one that changed last for her. "
      "It doesn’t say how, so your picture stays as it was."
      if not state.game.has_postscripts {
        " This game was begun before she took to asking, so she won’t until you start again."
      }
    </p>
    <p>
      <b>"Only your next letter can answer. "</b>
      "You’re offered your latest good and bad news on that subject that she hasn’t heard, from this year or from your diary. "
      "An answer is the letter’s one piece of news. It counts for more than other news if it strikes a chord, and it never hurts. "
      "Leaving her unanswered costs nothing, but all that she knows of you at the visit is what you’ve told her."
    </p>
    <p>
      <b>"A lid fits within half a centimetre. "</b>
      "Her bowls creep in size, and jump when she takes up a new kind. Ask about them, and she’ll measure one. "
      "She never holds a bad lid against you, but she keeps them all."
    </p>
    <p>
      <b>"Each lid that you’ve sent is marked by how it sat. "</b>
      "A gilded year is a good fit, and those are counted beside the heading. "
      "After a year, "
      <b class="signs">"−"</b>
      " is a little small and "
      <b class="signs">"+"</b>
      " is a little big, by 1 to 2 cm. "
      "Beyond that, "
      <b class="signs">"−−"</b>
      " is far too small and "
      <b class="signs">"++"</b>
      " is far too big. "
      "While she’s closed she doesn’t say how a lid sat, so its year stays plain unless you asked about her bowls."
    </p>
    <ShieldedButton class="primary" on.click={on.close()}>"Back to the letters"</ShieldedButton>
  </dialog.Dialog>
}
