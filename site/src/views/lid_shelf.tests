import test_tabs { BrowserTab, css, role }
import ../helpers { expect_legible_shelf, gilded_years, open_after, send, shelf_years, tally }
import ../parcels { parcel }
import ../rules/lid { Lid }

with test_tabs

test "each lid keeps the size that it was sent at, whatever is on the wheel now" {
  tab = open_after([])
  tab.type("Width of the lid", "80")
  send(tab, ["Ask: Clay"])
  tab.type("Width of the lid", "320")
  send(tab, ["Ask: Clay"])
  tab.type("Width of the lid", "150")
  narrow = tab.bounding_box(css(".lid-shelf button:nth-child(1) .brim")).width
  wide = tab.bounding_box(css(".lid-shelf button:nth-child(2) .brim")).width

  // The shelf shows 100 mm as 26 pixels.
  expect (narrow - 20.8).abs() < 0.5 and (wide - 83.2).abs() < 0.5
}

test "a lid opens the letters of its year" {
  first = parcel([:assume(:bakery)], lid: Lid { width: 95, glaze: :tin_white })
  tab = open_after([first, parcel([:ask(:clay)])])
  tab.click("1960: a lid of 9.5 cm, far too small")
  expect tab.texts(css("dialog .line")) == ["I hope it’s snug over the bakery."]
  expect tab.is_visible("I enclose a lid, 9.5 cm across, in tin white.")
  expect tab.is_visible("Still over the bakery, and getting stout on the smell.")
  tab.press("escape")
  expect tab.count(role(:dialog)) == 0
}

// Begins a game, and sends lids of these widths with letters that only ask about her clay.
fn play_lids(widths: [Int], seed: Int) -> BrowserTab {
  tab = open_after([], seed: seed)
  for width in widths {
    tab.type("Width of the lid", "{width}")
    send(tab, ["Ask: Clay"])
  }

  tab
}

// The name of the lid of this year, which is its tooltip too.
fn name_in(tab: BrowserTab, year: Int) -> Text {
  lid = css(".lid-shelf button:nth-child({year - 1959})")
  expect tab.attribute(lid, "data-tip") == tab.name_of(lid)
  tab.name_of(lid)
}

test "a lid that fits is gilded and counted, and still opens its letters" {
  tab = play_lids([], 1)
  expect tally(tab).is_empty()
  send(tab, ["Ask: Clay"])
  expect shelf_years(tab) == ["’60"] and gilded_years(tab) == ["’60"]
  expect tally(tab) == ["1 of 1 fit"]
  expect name_in(tab, 1960) == "1960: a lid of 15 cm, a good fit"
  tab.click("1960: a lid of 15 cm, a good fit")
  expect tab.is_visible(role(:dialog, "The letters of 1960"))
}

test "lids that are too small have a minus or two, before and after a reload" {
  tab = play_lids(List.filled(6, 150), 1)
  if each(false, true) { tab.reload() }
  expect shelf_years(tab) == ["’60", "’61−", "’62−", "’63−", "’64−", "’65−−"]
  expect gilded_years(tab) == ["’60"] and tally(tab) == ["1 of 6 fit"]
  expect name_in(tab, 1964) == "1964: a lid of 15 cm, a little small"
  expect name_in(tab, 1965) == "1965: a lid of 15 cm, far too small"
}

test "lids that are too big have a plus or two, whatever is on the wheel now" {
  tab = play_lids([160, 170, 175, 235, 200], 2)
  tab.type("Width of the lid", each("200", "60", "320"))
  expect shelf_years(tab) == ["’60", "’61+", "’62+", "’63++", "’64"]
  expect gilded_years(tab) == ["’60", "’64"] and tally(tab) == ["2 of 5 fit"]
  expect name_in(tab, 1962) == "1962: a lid of 17.5 cm, a little big"
  expect name_in(tab, 1963) == "1963: a lid of 23.5 cm, far too big"
}

test "the desk gilds the same years as the visit, if she was never closed" {
  set_time_limit(120s)
  tab = play_lids(List.filled(40, 125), 2)
  years = [68, 69, 76, 77, 78, 79, 80, 95, 96, 97]
  expect gilded_years(tab) == years.map(year => "’{year}") and tally(tab) == ["10 of 40 fit"]
  tab.click("Go and see her")
  expect tab.texts(css(".pot-shelf .fits")) == years.map(year => "19{year}")
}

test "a lid that she said nothing about isn't marked until the visit, unless she gave the size" {
  // She's closed throughout. Her rim is 15.5 cm in 1960, 16 in 1961 and 1962, and 16.5 in 1963.
  stale = parcel([:assume(:white), :assume(:come_here), :assume(:courting)])
  measured = parcel([:ask(:bowls), :assume(:white)], lid: Lid { width: 160 })
  too_big = parcel([:ask(:bowls), :assume(:white)], lid: Lid { width: 200 })
  tab = open_after([stale, stale, measured, too_big] + List.filled(each(0, 36), stale))
  expect tab.count(css(".marks .was-closed")) == shelf_years(tab).size
  expect shelf_years(tab)[..4] == ["’60", "’61", "’62", "’63++"] and gilded_years(tab) == ["’62"]
  expect tab.count(css(".lid-shelf b")) == 1 and tally(tab) == ["1 of {shelf_years(tab).size} fit"]
  expect name_in(tab, 1960) == "1960: a lid of 15 cm, she didn’t say how it sat"
  expect name_in(tab, 1962) == "1962: a lid of 16 cm, a good fit"
  if not tab.is_visible("Go and see her") { return }
  tab.click("Go and see her")
  expect tab.texts(css(".pot-shelf .fits")) == ["1960", "1962"]
}

test "forty years and their marks keep apart in each layout, under lids of any size" {
  set_time_limit(120s)
  widths = each([60, 60, 60, 60], [95, 320, 60, 125])
  sent = List.filled_by(40, at => parcel([:ask(:clay)], lid: Lid { width: widths[at % 4] }))
  tab = open_after(sent, seed: 3)
  for window in [320, 360, 700, 900, 1100, 1400] {
    tab.resize(window, 800)
    expect_legible_shelf(tab)
  }
}

test "the guide explains each mark, and a year that has none" {
  tab = open_after([])
  tab.click("How it works")
  for words in [
    "A gilded year is a good fit",
    ", − is a little small and + is a little big, by 1 to 2 cm",
    "−− is far too small and ++ is far too big",
    "its year stays plain",
  ] {
    expect tab.has_text(css(".guide"), words)
  }
}
