// Every lid is drawn at the size that you sent. No claim can cover a drawing, so these measure
// lids in Chromium, in each of the four places that draw yours, and in each of the page's layouts.
import test_tabs { BoundingBox, BrowserTab, css }
import ../helpers { open_after }
import ../parcels { parcel }
import ../rules/drift { life_story }
import ../rules/lid { Glaze }
import ./colours { glaze_colour }

with test_tabs

// There's a window for each layout, and one for the smallest phone.
const windows = [1400, 900, 700, 320]

// The wheel's 53 widths are shuffled, so that a lid is never near its neighbour's size.
fn lid_at(at: Int) -> Lid {
  glazes = Fact.all.filter_map(fact => Glaze.of(fact))
  Lid { width: 60 + 5 * (at * 23 % 53), glaze: glazes[at % 7], knob: Knob.all[at % 4] }
}

// Forty lids from the first, and forty from the fourteenth, have every width between them.
fn forty_lids(first: Int) -> List<Lid> { List.filled_by(40, at => lid_at(first + at)) }

expect Set.of((forty_lids(0) + forty_lids(13)).map(lid => lid.width)).size == 53

fn open_having_sent(lids: [Lid]) -> BrowserTab {
  open_after(lids.map(lid => parcel([:ask(:house)], lid: lid)))
}

// Her rim in each year from 1960.
fn rims() -> List<Int> { life_story(1)[1..].map(life => Int(life.rim)) }

// Sizes are 5 mm apart, so this tells any one from the next.
fn measures(box: BoundingBox, millimetres: F64, pixels_a_millimetre: F64) -> Bool {
  (box.width / pixels_a_millimetre - millimetres).abs() < 1.0
}

fn is_within(inner: BoundingBox, outer: BoundingBox) -> Bool {
  outer.x <= inner.x and inner.x + inner.width <= outer.x + outer.width
}

// A lid that's too small lies tilted, so this is how far across its brim, 7 mm thick, then reaches.
fn reach(lid: Lid, rim: Int) -> F64 {
  degrees = if lid.width < rim - 20 { 13.0 } else if lid.width < rim - 5 { 6.0 } else { 0.0 }
  angle = degrees / 180.0 * 3.14159
  F64(lid.width) * angle.cos() + 7.0 * angle.sin()
}

test "the lid on the wheel is to the scale of the bowl under it, at every width" {
  set_time_limit(120s)
  tab = open_after([])

  // Each window takes every fourth width.
  turn = each(0..4)
  tab.resize(windows[turn], 800)
  scale = tab.bounding_box(css(".ghost-bowl")).width / 150.0
  expect scale > 0.5
  for width in 60 + 5 * turn..=320 by 20 {
    tab.type("Width of the lid", "{width}")
    brim = tab.bounding_box(css(".wheel .brim"))
    expect measures(brim, F64(width), scale)
    expect measures(tab.bounding_box(css(".wheel .dome")), F64(width - 12), scale)
    expect is_within(brim, tab.bounding_box(css(".wheel > svg")))
  }
}

test "all forty lids on the desk's shelf are to one scale" {
  set_time_limit(120s)
  lids = forty_lids(each(0, 13))
  tab = open_having_sent(lids)
  for window in windows {
    tab.resize(window, 800)
    brims = tab.bounding_boxes(css(".lid-shelf .brim"))
    domes = tab.bounding_boxes(css(".lid-shelf .dome"))
    places = tab.bounding_boxes(css(".lid-shelf button"))
    expect brims.size == 40
    for at, lid in lids {
      expect measures(brims[at], F64(lid.width), 0.26)
      expect measures(domes[at], F64(lid.width - 12), 0.26)
      expect is_within(brims[at], places[at])
    }
  }
}

test "all forty lids and bowls at the visit are to one scale" {
  set_time_limit(120s)
  lids = forty_lids(each(0, 13))
  tab = open_having_sent(lids)
  tab.click("Go and see her")
  for window in windows {
    tab.resize(window, 800)
    scale = if window > 736 { 94.0 / 235.0 } else { 62.0 / 235.0 }
    brims = tab.bounding_boxes(css(".pot-shelf .brim"))
    bowls = tab.bounding_boxes(css(".pot-shelf .body"))
    places = tab.bounding_boxes(css(".pot-shelf button"))
    expect brims.size == 40
    for at, rim in rims() {
      expect measures(brims[at], reach(lids[at], rim), scale)
      expect measures(bowls[at], F64(rim), scale)
      expect is_within(brims[at], places[at]) and is_within(bowls[at], places[at])
    }
  }
}

test "each pot that you lift is its own year's bowl and lid, to one scale" {
  set_time_limit(120s)
  lids = forty_lids(0)
  tab = open_having_sent(lids)
  tab.set_reduced_motion(true)
  tab.click("Go and see her")
  for at, rim in rims() {
    lid = lids[at]

    // Each window takes ten of the pots.
    tab.resize(windows[at / 10], 800)
    tab.click(css(".pot-shelf button:nth-child({at + 1})"))
    expect tab.texts(css("dialog .postmark b")) == ["{1960 + at}"]
    expect tab.attribute(css(".lifted .lid"), "fill") == glaze_colour(lid.glaze)
    expect tab.count(css(".lifted .knob-{lid.knob.name}")) == 1
    brim = tab.bounding_box(css(".lifted .brim"))
    expect measures(brim, reach(lid, rim), 150.0 / 235.0)
    expect measures(tab.bounding_box(css(".lifted .body")), F64(rim), 150.0 / 235.0)
    expect is_within(brim, tab.bounding_box(css(".lifted svg")))
    tab.press("escape")
  }
}
