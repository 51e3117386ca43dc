import test_tabs { BrowserTab, css, open_tab, role }
import ./helpers {
  gilded_years, open_after, open_draft, open_visit, send, shelf_years, store_save, tally,
}
import ./parcels { asking, parcel }
import ./rules/drift { life_story }
import ./rules/facts { Topic }
import ./rules/letter { Letter }
import ./rules/lid { Lid }
import ./rules/progress { Progress }

with test_tabs

test "the first screen leads to her first letter" {
  tab = open_tab("/")
  tab.click("Open her first letter")
  expect tab.texts(css(".postmark b")) == ["1959"] and tab.is_focused(css("#latest"))
  expect tab.is_visible("0 of 40 sent")
}

// README.md gives this year as its example.
test "the first year goes the same way in any life" {
  set_time_limit(120s)
  seed: Int? = each(none, 1, 2, 19, 999_999_999)
  tab = if seed is some(chosen) { open_draft(1960, seed: chosen) } else { open_tab("/") }
  if seed is none { tab.click("Open her first letter") }
  send(tab, ["Assume: Glaze"])
  expect tab.texts(css(".passage"))
    == ["The lid fits as if we’d been in the same room.", "Honey, yes. Why look further?"]
  expect tab.texts(css(".mood b")) == ["warm"] and tab.count(css(".postscript")) == 0
  expect tab.texts(css(".note-glaze :is(.since, .year)")) == ["still so in 1960", "1959"]
  expect tally(tab) == ["1 of 1 fit"]
}

test "a year can be played by the keyboard, and the next lid starts as a copy of that one" {
  tab = open_draft(1960)
  tab.press_in("Ask: Clay", "enter")
  for _ in 0..2 { tab.press_in("Width of the lid", "right") }
  for control in ["cobalt", "bird knob", "Post the parcel"] { tab.press_in(control, "enter") }
  expect tab.is_visible("1 of 40 sent") and tab.is_focused(css("#latest"))
  expect tab.is_visible("1960: a lid of 16 cm, a good fit")
  tab.reload()
  expect tab.count(css(".written")) == 0 and tab.texts(css("output")) == ["16 cm"]
  for choice in ["cobalt", "bird knob"] { expect tab.attribute(choice, "aria-pressed") == "true" }
}

test "the marks along the top record how open each answer was" {
  tab = open_draft(1963)
  expect tab.is_visible("3 of 40 sent")
  expect tab.count(css(".marks .was-warm")) == 1 and tab.count(css(".marks .was-guarded")) == 2
  expect tab.attribute(css(".was-warm"), "data-tip") == "1960: she was warm"
}

test "the guide opens and closes without touching the letter" {
  tab = open_after([])
  tab.click("Ask: Clay")
  tab.click("How it works")
  expect tab.is_visible(role(:dialog, "How it works"))
  tab.click("Back to the letters")
  expect tab.count(role(:dialog)) == 0 and tab.count(css(".written")) == 1
}

test "on a phone, the guide opens at its heading" {
  tab = open_after([])
  tab.resize(360, 640)
  tab.click("How it works")
  expect tab.bounding_box(css(".guide h2")).y >= 0.0
}

test "starting again asks first, and then leaves nothing behind" {
  tab = open_visit()
  tab.click("Start again")
  tab.click("Keep them")
  expect tab.is_visible("40 of 40 sent")

  tab.click("Start again")
  tab.click("Burn the letters")
  tab.click("Open her first letter")
  expect tab.is_visible("0 of 40 sent") and tab.texts(css("output")) == ["15 cm"]
  send(tab, ["Ask: Clay"])
  expect tab.is_visible("Devon, 1961")
}

test "a saved letter with too many questions isn't believed" {
  tab = open_after([parcel([:ask(:clay), :ask(:glaze), :assume(:bakery)])])
  saved = tab.stored(:local, "correspondence") else ""
  expect tab.is_visible("1 of 40 sent")
  tab.store(:local, "correspondence", saved.replace(`"assume":"bakery"`, `"ask":"house"`))
  tab.reload()
  expect tab.has_text(role(:alert), "they can’t be read")
  tab.click("Open her first letter")
  expect tab.is_visible("0 of 40 sent")
}

test "a saved lid of a width that you can't throw isn't believed" {
  tab = open_after([parcel([:ask(:clay)], lid: Lid { width: 320 })])
  saved = tab.stored(:local, "correspondence") else ""
  expect tab.is_visible("1960: a lid of 32 cm, far too big")
  tab.store(:local, "correspondence", saved.replace("320", "325"))
  tab.reload()
  expect tab.has_text(role(:alert), "they can’t be read")
}

// All that the desk says and draws of her, after letters so wide of the mark that she tells
// nothing.
fn desk_of_a_stranger(seed: Int) -> List<Text?> {
  tab = open_after(List.filled(20, parcel([:assume(:white), :assume(:come_here)])), seed: seed)
  var seen: List<Text?> = [tab.screen(), tab.attribute(css(".ghost-bowl"), "d")]
  for topic in Topic.all {
    for name in ["data-fact", "opacity"] {
      seen.push(tab.attribute(css(".part-{topic.name}"), name))
    }
  }

  for at in 1..=20 {
    seen.push(tab.attribute(css(".lid-shelf button:nth-child({at})"), "data-tip"))
  }

  seen.extend((shelf_years(tab) + gilded_years(tab)).map(year => some(year)))
  expect seen.all(it => it is not none) and tab.is_visible("20 of 40 sent")
  tab.close()
  seen
}

test "two different lives look the same from the desk, while her letters are the same" {
  other = each(2..6)
  expect life_story(other)[20] != life_story(1)[20]
  expect desk_of_a_stranger(other) == desk_of_a_stranger(1)
}

test "a tab that hasn't yet heard of another's parcel doesn't lose it" {
  tab = open_after([])
  tab.click("Ask: Clay")
  theirs = Progress { seed: 1, sent: [parcel([:ask(:clay)], lid: Lid { width: 95 })] }
  store_save(tab, theirs, is_heard: false)
  tab.click("Post the parcel")
  tab.reload()
  expect tab.is_visible("1 of 40 sent") and tab.is_visible("1960: a lid of 9.5 cm, far too small")
}

fn thirty_years_in() -> Progress { Progress { seed: 2, sent: asking(:clay, 1960, 1989) } }

test "a first screen that was left open doesn't replace a game that's under way" {
  tab = open_tab("/")
  store_save(tab, thirty_years_in(), is_heard: false)
  tab.click("Open her first letter")
  expect tab.is_visible("30 of 40 sent")
}

test "a tab that was left on an old game doesn't burn a newer one" {
  tab = open_visit()
  store_save(tab, thirty_years_in(), is_heard: false)
  tab.click("Start again")
  tab.click("Burn the letters")
  expect tab.is_visible("30 of 40 sent")
}

test "a tab that was left in an earlier year doesn't put its news in this year's letter" {
  tab = open_after([], seed: 2)
  store_save(tab, thirty_years_in(), is_heard: false)
  tab.click(css(".offer-glad"))
  expect tab.is_visible("Devon, 1990") and tab.count(css(".written")) == 0
}

test "a tab doesn't post a lid that it wasn't showing" {
  tab = open_after([])
  tab.click("Ask: Clay")
  store_save(
    tab,
    Progress { seed: 1, letter: Letter.of([:ask(:clay)]), lid: Lid { width: 95 } },
    is_heard: false,
  )
  tab.click("Post the parcel")
  expect tab.is_visible("0 of 40 sent") and tab.texts(css("output")) == ["9.5 cm"]
}

test "a ticket from an old game doesn't skip the last letter of a newer one" {
  tab = open_draft(2000)
  store_save(tab, Progress { seed: 2, sent: asking(:clay, 1960, 1998) }, is_heard: false)
  tab.click("Go and see her")
  send(tab, ["Ask: Clay"])
  expect tab.texts(css(".postmark b")) == ["1999"]
}

test "you can go on writing when the browser has no room to save" {
  tab = open_after([])
  tab.set_storage_full(true)
  send(tab, ["Ask: Clay"])
  send(tab, ["Ask: Clay"])
  expect tab.is_visible("2 of 40 sent")
}

test "pressing things at random breaks nothing" {
  set_time_limit(120s)
  open_draft(1998).run_random_steps(80)
}

// The keyboard has another way to what these say. The guide explains a fact's year and its rain
// cloud, and a year's mood is at the foot of her letter.
const told_elsewhere = ".note .year, .note .sore, .marks i"

test "whatever a tooltip tells the mouse, the keyboard can find out" {
  set_time_limit(120s)
  is_visit = each(false, true)
  tab = if is_visit { open_visit() } else { open_after(List.filled(3, parcel([:assume(:honey)]))) }
  tips = "[data-tip]:not({told_elsewhere})"

  // This goes once round the page.
  var reached = Set<Text>()
  tab.focus("Start again")
  for _ in 0..tab.count(css("button, input, [tabindex]")) {
    tab.press("tab")
    if tab.count(css("{tips}:focus")) == 1 { reached.add(tab.name_of(css(":focus"))) }
  }

  expect reached.size > 0 and reached.size == tab.count(css(tips))
}

// Whatever has just appeared has the focus, and the first thing to read in it is in the window.
fn expect_to_start_at(tab: BrowserTab, whole: Str, first: Str, height: Int) {
  expect tab.count(css("{whole}:focus-within")) == 1
  box = tab.bounding_box(css("{whole} {first}"))
  expect 0.0 <= box.y and box.y + box.height <= F64(height)
}

test "each screen and dialog starts at its beginning, however small the window" {
  set_time_limit(120s)
  (width, height) = each((320, 568), (844, 390), (1280, 600))
  tab = open_after(List.filled(39, parcel([:ask(:bowls), :ask(:glaze), :assume(:honey)])))
  tab.set_reduced_motion(true)
  tab.resize(width, height)
  for opener in [css(".lid-shelf button:last-child"), "How it works"] {
    tab.click(opener)
    expect_to_start_at(tab, "dialog", "h2", height)
    tab.press("escape")
  }

  send(tab, ["Ask: Bowls", "Ask: Glaze", "Assume: Clay"])
  expect_to_start_at(tab, "#latest", ".greeting", height)
  tab.click("Go and see her")
  expect_to_start_at(tab, ".meeting", "h2", height)
  tab.click(css(".pot-shelf button:last-child"))
  expect_to_start_at(tab, "dialog", "h2", height)
  tab.press("escape")
  tab.click("Start again")
  expect_to_start_at(tab, "dialog", "h2", height)
  tab.click("Burn the letters")
  expect_to_start_at(tab, ".cover", "h1", height)
  tab.click("Open her first letter")
  expect_to_start_at(tab, "#latest", ".greeting", height)
}
