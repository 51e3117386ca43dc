import test_tabs { css, role }
import ../helpers { open_after, parcel, send }
import ../rules/lid { Lid }

with test_tabs

test "each lid keeps the size that it was sent at, whatever is on the wheel now" {
  tab = open_after([])
  tab.type("Width of the lid", "80")
  send(tab, ["Ask: Clay"])
  tab.type("Width of the lid", "320")
  send(tab, ["Ask: Clay"])
  tab.type("Width of the lid", "150")
  narrow = tab.bounding_box(css(".lid-shelf button:nth-child(1) .brim")).width
  wide = tab.bounding_box(css(".lid-shelf button:nth-child(2) .brim")).width

  // The shelf shows 100 mm as 26 pixels.
  expect (narrow - 20.8).abs() < 0.5 and (wide - 83.2).abs() < 0.5
}

test "a lid opens the letters of its year" {
  first = parcel([:assume(:bakery)], lid: Lid { width: 95, glaze: :tin_white })
  tab = open_after([first, parcel([:ask(:clay)])])
  tab.click("1960: a lid of 9.5 cm")
  expect tab.texts(css("dialog .line")) == ["I hope it’s snug over the bakery."]
  expect tab.is_visible("I enclose a lid, 9.5 cm across, in tin white.")
  expect tab.is_visible("Still over the bakery, and getting stout on the smell.")
  tab.press("escape")
  expect tab.count(role(:dialog)) == 0
}
