// A click that takes its button away leaves something else under the pointer, where the rest of a
// double click would land. Stet drops that click, but the slider and the focus go by the press. So
// any such button is a `ShieldedButton`, which keeps presses off that spot for a moment.
import widgets/dialog

// This is a little longer than the usual limit between the halves of a double click.
const time_raised = 600ms

var spot: (F64, F64)? = none

action raise(click: PointerEvent) {
  restart if running

  @spot = (click.client_x, click.client_y)
  await sleep(time_raised)
  @spot = none
}

// The shield goes up before the caller's own `on.click` runs.
pub view ShieldedButton(children: view(), ...button) {
  <button on.click={raise(event)} ...>children()</button>
}

// Stet's dialog keeps its buttons' clicks to itself, so the shield goes by the pointer's release.
pub view ShieldedConfirmDialog() {
  <div on.pointerup={raise(event)}><dialog.ConfirmDialog/></div>
}

// The page draws this once.
pub view Shield() {
  if @spot is some((x, y)) {
    <div
      class="shield"
      style.left="{x}px"
      style.top="{y}px"
      on.mousedown.prevent={raise(event)}
    ></div>
  }
}
