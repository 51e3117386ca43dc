import test_tabs { css }
import ../helpers { open_after, open_draft, open_visit, send }
import ../parcels { asking, parcel }

with test_tabs

test "after the fortieth parcel there's her answer to read, and nothing more to write" {
  tab = open_after(asking(:house, 1960, 1998))
  expect tab.is_visible("Devon, 1999") and not tab.is_visible("Go and see her")
  send(tab, ["Ask: Bowls"])
  expect tab.texts(css(".postmark b")) == ["1999"]
  expect tab.count(css(".note button")) == 0 and not tab.is_visible("Post the parcel")
  tab.click("Go and see her")
  tab.reload()
  expect tab.is_visible("Nelson, January 2000")
}

test "the visit sets the girl that you picture beside the woman" {
  tab = open_visit()
  expect tab.count(css(".pictured .part-looks .hair-plait")) == 1
  expect tab.count(css(".woman .part-looks .hair-curls")) == 1
  expect tab.attribute(css(".pictured .part-heart"), "data-fact") == "single"
  expect tab.attribute(css(".woman .part-heart"), "data-fact") == "ruth"
  expect tab.is_visible("Someone you used to know")
  expect tab.has_text(css(".story"), "She is at the bus stop in her good coat.")
  expect tab.texts(css("dd")) == ["3 of 10", "4 of 58", "4 of 40", "0 of 40", "0 of 18"]
}

test "if you've closed her by the end, nobody meets the bus" {
  tab = open_draft(1997)
  for _ in 1997..=1999 { send(tab, ["Assume: Looks", "Assume: Heart"]) }
  expect tab.texts(css(".mood b")) == ["closed"]
  tab.click("Go and see her")
  expect tab.texts(css(".meeting h2")) == ["A stranger with your sister’s hands"]
  expect tab.texts(css(".story"))[0].starts_with("Nobody meets the bus.")
  expect tab.texts(css("dd"))[0] == "2 of 10"
}

test "there's no count of her postscripts if she was always too closed to ask one" {
  tab = open_after(List.filled(40, parcel([:assume(:pining), :assume(:apprentice)])))
  tab.click("Go and see her")
  expect tab.count(css(".marks .was-closed")) == 40
  expect tab.texts(css("dt")).last() == "letters with news of you"
}

test "the shelf has each year's bowl under the lid that you sent" {
  tab = open_visit()
  expect tab.count(css(".pot-shelf button")) == 40
  expect tab.texts(css(".pot-shelf .fits")) == ["1965", "1966", "1967", "1968"]

  // In 1969 she put copper red over stoneware.
  expect tab.attribute(css(".pot-shelf button:nth-child(10) .glaze"), "fill") == "#8c3340"
  expect tab.attribute(css(".pot-shelf button:nth-child(10) .body"), "fill") == "#9a9a94"
  tab.click("1960: Her bowl is 15.5 cm. Your lid is 6 cm, and falls in.")
  expect tab.attribute(css("dialog .brim"), "width") == "60"
  expect tab.texts(css("dialog .postmark b")) == ["1960"]
}

test "lids and bowls on the shelf are all to one scale" {
  tab = open_visit()

  // The shelf shows 235 mm as 94 pixels. Each row is a place on it, a lid and a rim.
  for (place, lid, rim) in [(2, 320.0, 160.0), (6, 200.0, 200.0), (24, 200.0, 100.0)] {
    pot = ".pot-shelf button:nth-child({place})"
    expect (tab.bounding_box(css("{pot} .brim")).width - lid * 0.4).abs() < 1.0
    expect (tab.bounding_box(css("{pot} .dome")).width - (lid - 12.0) * 0.4).abs() < 1.0
    expect (tab.bounding_box(css("{pot} .body")).width - rim * 0.4).abs() < 1.0
  }
}

test "each fact is set beside the truth, with the year that you learned it" {
  tab = open_visit()
  expect tab.texts(css(".comparison .learned"))
    == ["1959", "1959", "1959", "1993"] + List.filled(6, Text("1959"))
  expect tab.texts(css(".comparison .believed"))[4] == "Nobody yet, and glad of it"
  expect tab.texts(css(".comparison .actual"))[4] == "An easy life with Ruth"
  expect tab.texts(css(".comparison .actual:not(.wrong)"))
    == ["Honey glaze", "A damp villa in town", "Pots are for using"]
}

test "the slips are the secrets that she kept, from the earliest" {
  tab = open_visit()
  slips = tab.texts(css(".slip"))
  expect slips.size == 18 and tab.texts(css(".slip + small"))[0] == "1963"
  expect slips[0] == "A man called Tom brings my firewood, far more than I could ever burn."
}

test "the desk and the visit fit a phone" {
  tab = open_after(asking(:bowls, 1960, 1998))
  tab.resize(360, 740)
  expect not tab.overflows_horizontally(css("html"))
  send(tab, ["Ask: Bowls"])
  tab.click("Go and see her")
  expect 0.0 <= tab.bounding_box(css(".meeting h2")).y < 740.0
  expect not tab.overflows_horizontally(css("html"))
}
