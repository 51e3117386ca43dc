// The first screen.
import ../art/pottery { Bowl }
import ../art/shelf_pieces { Pot }
import ../rules/lid { Lid }
import ../state
import ./guide { WaysToWrite }
import ./shield { ShieldedButton }

const samples: List<(Bowl, Lid)> = [
  (Bowl { kind: :porridge_bowls, rim: 150, clay: :red_clay, glaze: :honey }, Lid {}),
  (
    Bowl { kind: :soup_bowls, rim: 180, clay: :stoneware, glaze: :celadon },
    Lid { width: 165, knob: :acorn },
  ),
  (
    Bowl { kind: :tea_bowls, rim: 115, clay: :black_clay, glaze: :tin_white },
    Lid { width: 190, glaze: :celadon, knob: :strap },
  ),
  (
    Bowl { kind: :mixing_bowls, rim: 245, clay: :river_clay, glaze: :cobalt },
    Lid { width: 125, glaze: :tin_white },
  ),
  (
    Bowl { kind: :fruit_bowls, rim: 200, clay: :porcelain, glaze: :copper_red },
    Lid { width: 200, glaze: :cobalt, knob: :bird },
  ),
]

pub view Cover() {
  fn begin() {
    state.make(:begin(Random.below(1_000_000_000)))
    Window.focus("latest")
  }

  <main class="cover">
    <div class="samples" role="img" aria-label="Five bowls, whose lids mostly don’t fit">
      for at, (bowl, lid) in samples key at { <Pot bowl={bowl} lid={lid}/> }
    </div>
    <h1 tabindex="-1" autofocus>"Lids for My Sister’s Bowls"</h1>
    <p class="premise">
      "Devon, 1959. Your sister Hester is sailing for New Zealand, and on the quay you strike a bargain: "
      "she’ll make the bowls, and you’ll make the lids. One lid a year, and one short letter. "
      "It will be forty years before you see her again."
    </p>
    if state.is_save_unreadable {
      <p class="alert warning" role="alert">
        "Some letters were saved here, but they can’t be read. You’ll have to begin again."
      </p>
    }
    <ShieldedButton class="primary" on.click={begin()}>"Open her first letter"</ShieldedButton>
    <WaysToWrite/>
    <p class="length">"It takes about twenty minutes, and keeps your place if you leave."</p>
  </main>
}
