import icons { Icon }
import widgets/dialog
import ../rules/calendar { letter_count }
import ../state
import ./guide { Guide }

action start_again() {
  skip if running

  is_sure = await dialog.confirm(
    "Start again?",
    detail: "These letters will be gone for good, and her life will take a different course.",
    accept: "Burn the letters",
    decline: "Keep them",
    is_destructive: true,
  )
  if is_sure { state.make(:burn) }
}

pub view Masthead() {
  var is_guide_open = false

  <header class="masthead">
    <h1>"Lids for My Sister’s Bowls"</h1>
    <Years/>
    <div class="buttons">
      <button class="ghost small" aria-label="How it works" on.click={@is_guide_open = true}>
        <Icon name={icons.book_open}/><span class="wide-only">"How it works"</span>
      </button>
      <button class="ghost small" aria-label="Start again" on.click={start_again()}>
        <Icon name={icons.rotate_ccw}/><span class="wide-only">"Start again"</span>
      </button>
    </div>
  </header>
  if @is_guide_open { <Guide on.close={@is_guide_open = false}/> }
}

// A mark for each of the forty letters, as tall and as warm as her answer was.
view Years() {
  live exchanges = state.game.exchanges

  <div class="years">
    <div class="marks" aria-hidden="true">
      for at in 0..letter_count {
        if @exchanges.get(at) is some(exchange) {
          reply = exchange.reply
          <i
            class="was-{reply.openness.name}"
            data-tip="{reply.year}: she was {reply.openness.name}"
          ></i>
        } else {
          <i></i>
        }
      }
    </div>
    <p>"{@exchanges.size} of {letter_count} sent"</p>
  </div>
}
