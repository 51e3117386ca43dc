// The slider and the two buttons that set the lid's width. finger.stet says when the slider's is
// kept.
import browser
import icons { Icon }
import ../rules/lid { Lid }
import ../rules/life { Width, narrowest, widest }
import ../state
import ../words/prose { centimetres }
import ./finger { Finger, Signal, finger_after, width_kept }

const step = 5

fn keep(millimetres: Int) {
  width = Width.of(millimetres) else return
  state.make(:shape(Lid { ..state.lid, width }))
}

// The width to show is the saved one, except while a finger is dragging the slider.
pub helper lid_width() {
  var finger = Finger.away
  pub live shown = if @finger is :dragging(some(width)) { width } else { state.lid.width }

  pub fn hear(signal: Signal) {
    if width_kept(@finger, signal) is some(width) { keep(width) }
    @finger = finger_after(@finger, signal)
  }
}

pub view WidthControls(width: lid_width, ...div) {
  // With `capture`, these hear of a finger before the slider does. A touch that's part of a scroll
  // can't be canceled.
  fn listen_for_touch(slider: HTMLElement) {
    slider.on_touchstart(touch => width.hear(:touch_began(touch.cancelable)), capture: true)
    slider.on_touchmove(_ => width.hear(:touch_moved), capture: true)
    slider.on_touchend(touch => width.hear(:touch_ended(touch.cancelable)))
    slider.on_touchcancel(_ => width.hear(:touch_canceled))
  }

  <div ...>
    <button class="ghost icon small" aria-label="Narrower" on.click={keep(width.shown - step)}>
      <Icon name={icons.minus}/>
    </button>
    <input
      type="range"
      aria-label="Width of the lid"
      aria-valuetext={centimetres(width.shown)}
      min={narrowest}
      max={widest}
      step={step}
      value={Int(width.shown)}
      on.mount={listen_for_touch(element)}
      on.input={if Width.of(value) is some(slid) { width.hear(:slid(slid)) }}
      on.pointerup={width.hear(:released)}
      on.pointercancel={width.hear(:scroll_began)}
    />
    <button class="ghost icon small" aria-label="Wider" on.click={keep(width.shown + step)}>
      <Icon name={icons.plus}/>
    </button>
    <output>{centimetres(width.shown)}</output>
  </div>
}
