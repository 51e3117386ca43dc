// Most page tests meet the same sister, from seed 1. These are the years in which she first
// changes.
//   1960 to 1963  her rim is 15.5, 16, 16 and 16.5 cm
//   1963          courting, cropped hair, homesick
//   1964          tenmoku, the villa, pots are for money, and a rim of 17 cm
//   1965          soup bowls of 20 cm, married, a baby
import json
import test_tabs { BrowserTab, css, open_blank_tab }
import ./parcels { asking, parcel }
import ./rules/game { Parcel }
import ./rules/lid { Lid }
import ./rules/progress { Progress }

// Writes the save as another tab would. One that's frozen, or in the back/forward cache, doesn't
// hear of that.
pub fn store_save(tab: BrowserTab, progress: Progress, is_heard: Bool = true) {
  tab.store(:local, "correspondence", json.encode(progress), is_heard: is_heard)
}

// Opens the page on a correspondence in which these parcels have been sent already.
pub fn open_after(
  sent: List<Parcel>,
  seed: Int = 1,
  has_postscripts: Bool = true,
  has_touch_screen: Bool = false,
) -> BrowserTab {
  tab = open_blank_tab()
  if has_touch_screen { tab.add_touch_screen() }
  store_save(tab, Progress { seed, has_postscripts, sent })
  tab.visit("/")
  tab
}

// Opens the draft of this year, after letters that have only asked about her clay.
pub fn open_draft(year: Int, seed: Int = 1, has_touch_screen: Bool = false) -> BrowserTab {
  open_after(asking(:clay, 1960, year - 1), seed: seed, has_touch_screen: has_touch_screen)
}

// The same on a touch screen that's 390 pixels wide.
pub fn open_phone(height: Int, year: Int = 1960, seed: Int = 1) -> BrowserTab {
  tab = open_draft(year, seed: seed, has_touch_screen: true)
  tab.resize(390, height)
  tab
}

// Opens the visit, after forty letters that asked only where she lived. Every lid was 20 cm across,
// except for one of 6 cm in 1960 and one of 32 cm in 1961.
pub fn open_visit() -> BrowserTab {
  widths = [60, 320] + List.filled(38, 200)
  tab = open_after(widths.map(width => parcel([:ask(:house)], lid: Lid { width })))
  tab.click("Go and see her")
  tab
}

// How far down the page has been scrolled.
pub fn scrolled(tab: BrowserTab) -> F64 { -tab.bounding_box(css(".page")).y }

// Scrolls the page until the top of the target is this far down the window, or as near as it can.
pub fn scroll_until(tab: BrowserTab, target: Str, y: F64) {
  tab.hover(target)
  tab.scroll_by(target, 0.0, tab.bounding_box(target).y - y)
}

// Ticks these controls, and posts the parcel.
pub fn send(tab: BrowserTab, choices: [Str]) {
  for choice in choices { tab.click(choice) }
  tab.click("Post the parcel")
}

// Asks about her clay in each of these years, through the page.
pub fn ask_about_clay(tab: BrowserTab, from: Int, to: Int) {
  expect tab.is_visible("Devon, {from}")
  for _ in from..=to { send(tab, ["Ask: Clay"]) }
}

// What she wrote under each of your lines. It's her latest letter, unless you look in a "dialog".
pub fn her_answers(tab: BrowserTab, within: Str = "#latest") -> List<Text> {
  tab.texts(css("{within} .answering + .passage"))
}

// The years on the desk's shelf, each with its mark, and then just those that are gilded.
pub fn shelf_years(tab: BrowserTab) -> List<Text> { tab.texts(css(".lid-shelf span")) }

pub fn gilded_years(tab: BrowserTab) -> List<Text> { tab.texts(css(".lid-shelf .fits")) }

// The count beside the shelf's heading, if there is one.
pub fn tally(tab: BrowserTab) -> List<Text> { tab.texts(css(".sent h2 + .tally")) }

// Each year and its mark are on one line within their own lid's place, and clear of every other.
pub fn expect_legible_shelf(tab: BrowserTab) {
  labels = tab.bounding_boxes(css(".lid-shelf span"))
  places = tab.bounding_boxes(css(".lid-shelf button"))
  expect labels.size == places.size and not tab.overflows_horizontally(css("html"))
  for at, label in labels {
    place = places[at]
    expect label.height < 20.0
    expect place.x < label.x and label.x + label.width < place.x + place.width
    expect place.y < label.y and label.y + label.height < place.y + place.height
    expect labels[..at].all(other => other.y != label.y or other.x + other.width + 3.0 < label.x)
  }

  for mark in tab.bounding_boxes(css(".lid-shelf b")) {
    expect mark.width >= 8.0
    expect labels.any(it => it.overlaps(mark) and mark.x + mark.width <= it.x + it.width)
  }
}
