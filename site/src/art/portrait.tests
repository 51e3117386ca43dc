import test_tabs { css }
import ../helpers { open_draft, send }

with test_tabs

test "the drawing shows what she has told you, and not what is so" {
  // By 1965 she has moved, married and had a baby, and you've asked only about her clay.
  tab = open_draft(1965)
  send(tab, ["Ask: Children"])
  expect tab.attribute(css(".part-young"), "data-fact") == "baby"
  expect tab.attribute(css(".part-house"), "data-fact") == "bakery"
  expect tab.count(css(".part-looks .hair-plait")) == 1
  expect tab.count(css(".part-heart .figure")) == 0

  send(tab, ["Ask: Heart", "Ask: Looks"])
  expect tab.count(css(".part-looks .hair-pixie")) == 1
  expect tab.count(css(".part-heart .figure")) == 1
}

test "a fact fades while she doesn't mention it, but never out of sight" {
  tab = open_draft(1965)
  expect tab.attribute(css(".part-clay"), "opacity") == "1.00"
  expect tab.attribute(css(".part-house"), "opacity") == "0.70"

  later = open_draft(1990)
  expect later.attribute(css(".part-house"), "opacity") == "0.36"
}

test "a fact that's struck out fades at once, and stays in the drawing" {
  tab = open_draft(1963)
  send(tab, ["Assume: Clay"])
  expect tab.attribute(css(".part-house"), "opacity") == "0.76"
  send(tab, ["Assume: Home"])
  expect tab.texts(css(".note-house :is(.since, s)"))
    == ["no longer so in 1964", "A room over a bakery"]
  expect tab.attribute(css(".part-house"), "data-fact") == "bakery"
  expect tab.attribute(css(".part-house"), "opacity") == "0.36"
}
