import ./state
import ./views/desk { Desk }
import ./views/meeting { Meeting }

view Page() {
  <div class="light page">
    if state.visit is some(visit) {
      <Meeting visit={visit}/>
    } else if state.has_begun {
      <Desk/>
    } else {
      <button on.click={state.begin()}>"Begin"</button>
    }
  </div>
}
