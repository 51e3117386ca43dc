// Neither scrolling nor posting changes your lid, or adds a line to your next letter.
import test_tabs { BrowserTab, css }
import ./helpers { open_phone, scroll_until, scrolled }

with test_tabs

const slider = "Width of the lid"

// The lid's width in words, and where the slider has its thumb.
fn width(tab: BrowserTab) -> (Text, Text) { (tab.texts(css("output"))[0], tab.value(slider)) }

test "a swipe from the slider scrolls the page and leaves the lid, and a drag along it sets it" {
  tab = open_phone(664)
  tab.tap("Ask: Clay")
  scroll_until(tab, slider, 600.0)
  (box, before) = (tab.bounding_box(slider), scrolled(tab))
  expect (box.y - 600.0).abs() < 1.0
  tab.finger_down(slider, 195.0 - box.x, 8.0)
  tab.finger_move(slider, 195.0 - box.x, 8.0 - 160.0)
  tab.finger_up()
  expect scrolled(tab) > before + 100.0
  expect width(tab) == ("15 cm", "150")
  tab.tap("Post the parcel")
  expect tab.is_visible("1960: a lid of 15 cm, a good fit")

  tab.finger_down(slider, box.width * 0.35, 8.0)
  tab.finger_move(slider, box.width - 1.0, 8.0)
  expect width(tab) == ("32 cm", "320")
  tab.finger_up()
  tab.reload()
  expect width(tab) == ("32 cm", "320")
}
