// Where you throw this year's lid, over the bowl that you believe she's making.
import browser
import icons { Icon }
import ../art/colours { glaze_colour }
import ../art/pottery { BowlGhost, KnobShape, LidShape, pictured_bowl }
import ../rules/facts { Fact }
import ../rules/lid { Glaze, Knob, Lid }
import ../rules/life { Width, narrowest, widest }
import ../rules/picture { Picture }
import ../state
import ../words/prose { centimetres, glaze_name }

const step = 5

fn resize(millimetres: Int) {
  width = Width.of(millimetres) else return
  state.make(:shape(Lid { ..state.lid, width }))
}

// What a finger on the slider is doing. One that's `braking` has landed on a page that's still
// moving.
type Gesture = tapping | braking | dragging | scrolling

// The browser reports a `width` as soon as a finger lands, before it knows whether the page is to
// scroll. So that's kept only when the finger lifts from a tap or a drag.
data Finger { gesture: Gesture, width: Width? = none }

// It `is_crowded` when the draft above it is long, and then gives up room in a short window.
pub view Wheel(picture: Picture, is_crowded: Bool) {
  var finger: Finger? = none
  live width = set_by(:dragging) else state.lid.width
  live measure = picture.measure

  fn set_by(gesture: Gesture) -> Width? {
    if @finger?.gesture == gesture { @finger?.width } else { none }
  }

  // These hear of a finger before the slider does. A touch that's part of a scroll can't be
  // canceled.
  fn watch(slider: HTMLElement) {
    slider.on_touchstart(
      touch => @finger = Finger { gesture: if touch.cancelable { :tapping } else { :braking } },
      capture: true,
    )
    slider.on_touchmove(
      _ => if @finger?.gesture is some(:tapping | :braking) {
        @finger = Finger { gesture: :dragging }
      },
      capture: true,
    )
    slider.on_touchcancel(_ => @finger = none)
    slider.on_touchend(touch => {
      if touch.cancelable and set_by(:tapping) is some(tapped) { resize(tapped) }
      @finger = none
    })
  }

  fn slide(millimetres: Int) {
    if edit @finger is some(finger) {
      finger.width = Width.of(millimetres)
    } else {
      resize(millimetres)
    }
  }

  <div class="wheel" class.crowded={is_crowded}>
    <svg viewBox="-190 -92 380 190" role="img" aria-label="Your lid, {centimetres(@width)} across">
      <BowlGhost bowl={pictured_bowl(picture)}/>
      <LidShape lid={Lid { ..state.lid, width: @width }}/>
    </svg>
    <p class="known">"Her bowl was {centimetres(@measure.rim)} in {@measure.learned}"</p>
    <div class="size">
      <button class="ghost icon small" aria-label="Narrower" on.click={resize(@width - step)}>
        <Icon name={icons.minus}/>
      </button>
      <input
        type="range"
        aria-label="Width of the lid"
        aria-valuetext={centimetres(@width)}
        min={narrowest}
        max={widest}
        step={step}
        value={Int(@width)}
        on.mount={watch(element)}
        on.input={slide(value)}
        // This doesn't come for any finger once the page has begun to scroll.
        on.pointerup={if set_by(:dragging) is some(dragged) { resize(dragged) }}
        on.pointercancel={if edit @finger is some(finger) { finger.gesture = :scrolling }}
      />
      <button class="ghost icon small" aria-label="Wider" on.click={resize(@width + step)}>
        <Icon name={icons.plus}/>
      </button>
      <output>{centimetres(@width)}</output>
    </div>
    <div class="finish"><Glazes/><Knobs/></div>
  </div>
}

view Glazes() {
  <div role="group" aria-label="Glaze">
    for glaze in Fact.all.filter_map(fact => Glaze.of(fact)) {
      <button
        class="plain swatch"
        style.background-color={glaze_colour(glaze)}
        aria-label={glaze_name(glaze)}
        data-tip={glaze_name(glaze)}
        aria-pressed={state.lid.glaze == glaze}
        on.click={state.make(:shape(Lid { ..state.lid, glaze }))}
      ></button>
    }
  </div>
}

view Knobs() {
  <div role="group" aria-label="Knob">
    for knob in Knob.all {
      <button
        class="plain knob-choice"
        aria-label="{knob.name} knob"
        aria-pressed={state.lid.knob == knob}
        on.click={state.make(:shape(Lid { ..state.lid, knob }))}
      >
        <svg viewBox="-24 -36 48 48" aria-hidden="true" fill="currentColor">
          <KnobShape knob={knob}/>
        </svg>
      </button>
    }
  </div>
}
