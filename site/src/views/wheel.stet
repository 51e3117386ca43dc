// Where you throw this year's lid, over the bowl that you believe she's making.
import ../art/colours { glaze_colour }
import ../art/pottery { BowlGhost, KnobShape, LidShape, pictured_bowl }
import ../rules/facts { Fact }
import ../rules/lid { Glaze, Knob, Lid }
import ../rules/picture { Picture }
import ../state
import ../words/prose { centimetres, glaze_name }
import ./width_controls { WidthControls, lid_width }

// It `is_crowded` when the draft above it is long, and then gives up room in a short window.
pub view Wheel(picture: Picture, is_crowded: Bool) {
  live width = lid_width()
  live lid = Lid { ..state.lid, width: @width.shown }
  live measure = picture.measure

  <div class="wheel" class.crowded={is_crowded}>
    <svg
      viewBox="-190 -92 380 190"
      role="img"
      aria-label="Your lid, {centimetres(@lid.width)} across"
    >
      <BowlGhost bowl={pictured_bowl(picture)}/>
      <LidShape lid={@lid}/>
    </svg>
    <p class="known">"Her bowl was {centimetres(@measure.rim)} in {@measure.learned}"</p>
    <WidthControls class="size" width={@width}/>
    <div class="finish"><Glazes/><Knobs/></div>
  </div>
}

view Glazes() {
  <div role="group" aria-label="Glaze">
    for glaze in Fact.all.filter_map(fact => Glaze.of(fact)) {
      <button
        class="plain swatch"
        style.background-color={glaze_colour(glaze)}
        aria-label={glaze_name(glaze)}
        data-tip={glaze_name(glaze)}
        aria-pressed={state.lid.glaze == glaze}
        on.click={state.make(:shape(Lid { ..state.lid, glaze }))}
      ></button>
    }
  </div>
}

view Knobs() {
  <div role="group" aria-label="Knob">
    for knob in Knob.all {
      <button
        class="plain knob-choice"
        aria-label="{knob.name} knob"
        aria-pressed={state.lid.knob == knob}
        on.click={state.make(:shape(Lid { ..state.lid, knob }))}
      >
        <svg viewBox="-24 -36 48 48" aria-hidden="true" fill="currentColor">
          <KnobShape knob={knob}/>
        </svg>
      </button>
    }
  </div>
}
