// The chart "Her forty years": a line for each part of her life, shaded where you hadn't been told.
import widgets/floating
import ../rules/calendar { last_year, parting_year }
import ../rules/facts { Topic }
import ../rules/visit { Spell, Visit }
import ../words/phrases { phrases }
import ../words/wording { wording }

const year_count = last_year - parting_year + 1

fn percent(part: Int, whole: Int) -> F64 { 100.0 * F64(part) / F64(whole) }

fn describe(spell: Spell) -> Text {
  years = if spell.length() == 1 { "{spell.from}" } else { "{spell.from} to {spell.to}" }
  heard = spell.heard.map(year => "You heard in {year}.") else "You weren’t told."
  "{wording(spell.fact).summary}, {years}. {heard}"
}

pub view Chart(visit: Visit) {
  // A finger brings up no tooltip, so a tap shows the same words until the next press or scroll.
  var tapped: Spell? = none

  task put_away {
    run while @tapped is not none

    _ = await Window.wait_for_input(false)
    @tapped = none
  }

  <p class="key">
    <span><i></i>"She had told you"</span><span><i class="unheard"></i>"She hadn’t"</span>
  </p>
  <div class="scroller" tabindex="0" role="group" aria-label="Her forty years">
    <div class="chart">
      <div class="decades" aria-hidden="true">
        for year in 1960..=last_year by 5 {
          <span style.left="{percent(year - parting_year, year_count)}%">"{year}"</span>
        }
      </div>
      for topic in Topic.all {
        <p class="caption">{phrases(topic).label}</p>
        <div class="strand strand-{topic.name}">
          for spell in visit.spells(topic) key spell.from {
            <SpellBar spell={spell} is_tapped={@tapped == spell} on.tap={@tapped = spell}/>
          }
        </div>
      }
    </div>
  </div>
  if @tapped is some(spell) {
    <floating.Panel
      id="tapped-words"
      anchor={:element(".spell.tapped")}
      placement={floating.Placement { side: :top, align: :center }}
    >
      <span role="tooltip">{describe(spell)}</span>
    </floating.Panel>
  }
}

// It takes the focus so that the keyboard can bring up its tooltip.
view SpellBar(spell: Spell, is_tapped: Bool, on.tap) {
  var is_finger = false

  <div
    class="spell"
    class.tapped={is_tapped}
    role="img"
    tabindex="0"
    aria-label={describe(spell)}
    data-tip={describe(spell)}
    style.width="{percent(spell.length(), year_count)}%"
    on.pointerdown={@is_finger = event.touch or event.pen}
    // A tap ends with this, after the presses that would put its words away. A swipe doesn't.
    on.mouseup={if @is_finger { on.tap() }}
  >
    <i class="unheard" style.width="{percent(spell.years_unheard(), spell.length())}%"></i>
    if spell.length() > 1 { <span>{wording(spell.fact).summary}</span> }
  </div>
}
