import test_tabs { css }
import ../helpers { open_visit }

with test_tabs

// The table's words are 1.08 rem high, on lines of 1.25 times that.
const line_height = 21.6

test "on a phone, no fact takes more lines than it has words" {
  tab = open_visit()
  tab.resize(each(320, 360), 800)
  for words in ["Soup bowls, for the railways", "Red earthenware", "Grey stoneware"] {
    height = tab.bounding_box(css(".pictured-fact, .actual", text: words)).height
    expect (height / line_height).round() <= F64(words.words().list().size)
  }

  expect not tab.overflows_horizontally(css("html"))
}
