import test_tabs { css }
import ../helpers { open_after, open_visit, parcel, send }

with test_tabs

test "after the fortieth parcel there's her answer to read, and nothing more to write" {
  tab = open_after(List.filled(39, parcel([:ask(:house)])))
  expect tab.is_visible("Devon, 1999") and not tab.is_visible("Go and see her")
  send(tab, ["Ask: Bowls"])
  expect tab.texts(css(".postmark b")) == ["1999"]
  expect tab.count(css(".note button")) == 0 and not tab.is_visible("Post the parcel")
  tab.click("Go and see her")
  tab.reload()
  expect tab.is_visible("Nelson, January 2000")
}

test "the visit sets the girl that you picture beside the woman" {
  tab = open_visit()
  expect tab.count(css(".pictured .part-looks .hair-plait")) == 1
  expect tab.count(css(".woman .part-looks .hair-curls")) == 1
  expect tab.attribute(css(".pictured .part-heart"), "data-fact") == "single"
  expect tab.attribute(css(".woman .part-heart"), "data-fact") == "ruth"
  expect tab.is_visible("Someone you used to know")
  expect tab.has_text(css(".story"), "She is at the bus stop in her good coat.")
  expect tab.texts(css("dd")) == ["3 of 10", "4 of 58", "4 of 40", "0 of 40"]
}

test "the shelf has each year's bowl under the lid that you sent" {
  tab = open_visit()
  expect tab.count(css(".pot-shelf button")) == 40
  expect tab.texts(css(".pot-shelf .fits")) == ["1965", "1966", "1967", "1968"]
  tab.click("1960: Her bowl is 15.5 cm. Your lid is 6 cm, and falls in.")
  expect tab.attribute(css("dialog .brim"), "width") == "60"
  expect tab.texts(css("dialog .postmark b")) == ["1960"]
}

test "lids and bowls on the shelf are all to one scale" {
  tab = open_visit()

  // The shelf shows 235 mm as 94 pixels. Each row is a place on it, a lid and a rim.
  for (place, lid, rim) in [(2, 320.0, 160.0), (6, 200.0, 200.0), (24, 200.0, 100.0)] {
    pot = ".pot-shelf button:nth-child({place})"
    expect (tab.bounding_box(css("{pot} .brim")).width - lid * 0.4).abs() < 1.0
    expect (tab.bounding_box(css("{pot} .body")).width - rim * 0.4).abs() < 1.0
  }
}
