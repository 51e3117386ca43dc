import ./state
import ./views/desk { Desk }

view Page() {
  <div class="light page">
    if state.has_begun { <Desk/> } else { <button on.click={state.begin()}>"Begin"</button> }
  </div>
}
