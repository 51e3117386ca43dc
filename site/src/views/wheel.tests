import test_tabs { css }
import ../helpers { open_after, send }

with test_tabs

test "the lid on the wheel is drawn as it's set" {
  tab = open_after([])
  tab.type("Width of the lid", "200")
  tab.click("Wider")
  tab.click("cobalt")
  tab.click("bird knob")
  expect tab.texts(css("output")) == ["20.5 cm"]
  expect tab.attribute(css(".wheel .brim"), "width") == "205"
  expect tab.attribute(css(".wheel .lid"), "fill") == "#31539c"
  expect tab.count(css(".wheel .lid .knob-bird")) == 1
}

test "a lid can't be made narrower than 6 cm or wider than 32" {
  tab = open_after([])
  tab.type("Width of the lid", "60")
  tab.click("Narrower")
  expect tab.texts(css("output")) == ["6 cm"]
  tab.type("Width of the lid", "320")
  tab.click("Wider")
  expect tab.texts(css("output")) == ["32 cm"]
}

test "the dotted bowl is the one that she last measured, and not the one that she's making" {
  tab = open_after([])
  send(tab, ["Ask: Bowls"])
  send(tab, ["Ask: Clay"])
  expect tab.is_visible("Her bowl was 15.5 cm in 1960")
  expect (tab.attribute(css(".ghost-bowl"), "d") else "").starts_with("M-77.5 0A77.5 ")
}

test "she reports on the lid that you sent" {
  tab = open_after([])
  tab.type("Width of the lid", "300")
  send(tab, ["Ask: Clay"])
  expect tab.texts(css(".passage"))[0] == "The lid is much too big. I lost the bowl under it."
}
