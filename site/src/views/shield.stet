// A click that takes its button away leaves something else under the pointer, where the rest of a
// double click would land. Stet drops that click, but the slider and the focus go by the press. So
// any such button calls `raise`, which keeps presses off that spot for a moment.

// This is a little longer than the usual limit between the halves of a double click.
const time_raised = 600ms

var spot: (F64, F64)? = none

pub action raise(click: PointerEvent) {
  restart if running

  @spot = (click.client_x, click.client_y)
  await sleep(time_raised)
  @spot = none
}

pub view Shield() {
  if @spot is some((x, y)) {
    <div
      class="shield"
      style.left="{x}px"
      style.top="{y}px"
      on.mousedown.prevent={raise(event)}
    ></div>
  }
}
