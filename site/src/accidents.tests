// Neither scrolling nor posting changes your lid, or adds a line to your next letter.
import test_tabs { BrowserTab, css, wait }
import ./helpers { open_draft, open_phone, scroll_until, scrolled }

with test_tabs

const slider = "Width of the lid"
const post = "Post the parcel"

// The lid's width in words, and where the slider has its thumb.
fn width(tab: BrowserTab) -> (Text, Text) { (tab.texts(css("output"))[0], tab.value(slider)) }

test "a swipe from the slider scrolls the page and leaves the lid, and a drag along it sets it" {
  tab = open_phone(664)
  tab.tap("Ask: Clay")
  scroll_until(tab, slider, 600.0)
  (box, before) = (tab.bounding_box(slider), scrolled(tab))
  expect (box.y - 600.0).abs() < 1.0
  tab.finger_down(slider, 195.0 - box.x, 8.0)
  tab.finger_move(slider, 195.0 - box.x, 8.0 - 160.0)
  tab.finger_up()
  expect scrolled(tab) > before + 100.0
  expect width(tab) == ("15 cm", "150")
  tab.tap(post)
  expect tab.is_visible("1960: a lid of 15 cm, a good fit")

  tab.finger_down(slider, box.width * 0.35, 8.0)
  tab.finger_move(slider, box.width - 1.0, 8.0)
  expect width(tab) == ("32 cm", "320")
  tab.finger_up()
  tab.reload()
  expect width(tab) == ("32 cm", "320")
}

// All that's saved, and the width that's shown.
fn parcel_state(tab: BrowserTab) -> (Text?, (Text, Text)) {
  (tab.stored(:local, "correspondence"), width(tab))
}

// Up, down, and at slants almost to the diagonal, from which on the slider takes it as a drag.
const swipes: List<(F64, F64)> = [(0.0, -96.0), (0.0, 96.0), (56.0, -96.0), (88.0, 96.0)]

test "no swipe that scrolls the desk changes the parcel, whichever control it begins on" {
  set_time_limit(240s)
  tab = open_phone(400, year: 1976, seed: 2)
  tab.tap("Ask: Clay")
  before = parcel_state(tab)
  controls = [
    slider,
    "Narrower",
    "Wider",
    "cobalt",
    "bird knob",
    "Ask: Home",
    "Assume: Home",
    post,
    css(".answers .offer-glad"),
    css(".written button"),
  ]
  var harms = List<Text>()
  for control in controls {
    shares: List<F64> = if control == slider { [0.02, 0.35, 0.6] } else { [0.5] }
    for share in shares {
      for (across, down) in swipes {
        scroll_until(tab, control, 200.0)
        (box, from) = (tab.bounding_box(control), scrolled(tab))
        x = box.width * share
        tab.finger_down(control, x, 8.0)
        tab.finger_move(
          control,
          if box.x + x < 195.0 { x + across } else { x - across },
          8.0 + down,
        )
        on_the_way = parcel_state(tab)
        tab.finger_up()
        expect scrolled(tab) != from
        if on_the_way != before or parcel_state(tab) != before {
          harms.push("{control} at {share}, by {across} and {down}")
        }
      }
    }
  }

  expect harms == []
}

test "nor does a second finger that brushes the slider while the first is scrolling" {
  tab = open_phone(664)
  scroll_until(tab, slider, 600.0)
  before = parcel_state(tab)
  tab.finger_down(css(".known"), 20.0, 8.0)
  tab.finger_move(css(".known"), 20.0, -40.0)
  tab.finger_down(slider, 150.0, 8.0, finger: 2)
  for finger in [2, 1] { tab.finger_up(finger: finger) }
  expect parcel_state(tab) == before
}

test "a tap, the mouse, the keys and the buttons all set the width, even straight after a swipe" {
  tab = open_phone(664)
  scroll_until(tab, slider, 600.0)
  end = tab.bounding_box(slider).width - 1.0
  tab.finger_down(slider, 150.0, 8.0)
  tab.finger_move(slider, 150.0, -60.0)
  tab.finger_up()
  tab.press_in(slider, "right")
  tab.tap("Wider")
  expect width(tab) == ("16 cm", "160")
  tab.tap(slider)
  tab.tap("Narrower")
  expect width(tab) == ("18.5 cm", "185")
  tab.point_at(slider, end, 8.0)
  tab.pointer_down()
  expect width(tab) == ("32 cm", "320")
  tab.point_at(slider, 1.0, 8.0)
  tab.pointer_up()
  expect width(tab) == ("6 cm", "60")
}

test "a drag that's interrupted leaves the lid as it was, and the keys working" {
  tab = open_phone(664)
  tab.finger_down(slider, 20.0, 8.0)
  tab.finger_move(slider, 150.0, 8.0)
  expect width(tab).1 != "150"
  tab.cancel_touch()
  tab.press_in(slider, "right")
  expect width(tab) == ("15.5 cm", "155")
}

// Clicks wherever the pointer is, whatever has come to be there.
fn click_in_place(tab: BrowserTab) {
  tab.pointer_down()
  tab.pointer_up()
}

test "a double click posts one parcel, and leaves the next one alone" {
  tab = open_draft(1961)
  tab.resize(1366, 650)
  tab.click("Ask: Clay")
  scroll_until(tab, post, 650.0 - tab.bounding_box(post).height)
  tab.hover(post)
  click_in_place(tab)
  wait(140ms)
  click_in_place(tab)
  expect tab.is_visible("2 of 40 sent") and tab.is_visible("Devon, 1962")
  expect tab.count(css(".written")) == 0 and width(tab) == ("15 cm", "150")
  expect tab.attribute("honey", "aria-pressed") == "true"
  expect tab.attribute("button knob", "aria-pressed") == "true"
  wait(1s)
  tab.click("Wider")
  expect width(tab) == ("15.5 cm", "155")
}

// What's saved, what's shown, and what has the focus.
fn everything(tab: BrowserTab) -> (Text?, Text, List<Int>) {
  focus = ["#latest", ".page *", "button", "input"].map(part => tab.count(css("{part}:focus")))
  (tab.stored(:local, "correspondence"), tab.screen(), focus)
}

// Whether a second click and a third, at that share of the button's width, do nothing at all.
fn counts_once(tab: BrowserTab, button: Str, share: F64) -> Bool {
  tab.point_at(button, tab.bounding_box(button).width * share, 12.0)
  before = everything(tab)
  click_in_place(tab)
  wait(140ms)
  once = everything(tab)
  click_in_place(tab)
  wait(480ms)
  click_in_place(tab)
  once != before and everything(tab) == once
}

const windows: List<(Int, Int)> = [(1920, 950), (1366, 650), (900, 700), (390, 664)]

test "in any window, clicking over and over on the button that posts does what one click does" {
  set_time_limit(240s)
  var harms = List<Text>()
  for (across, down) in windows {
    for year in [1961, 1986, 1997] {
      tab = open_draft(year)
      tab.resize(across, down)
      for share in [0.1, 0.9, 0.5] {
        wait(1s)
        tab.click("Ask: Clay")
        scroll_until(tab, post, F64(down) - tab.bounding_box(post).height)
        if not counts_once(tab, post, share) {
          harms.push("{across} wide, from {year}, at {share}")
          break
        }
      }

      tab.close()
    }
  }

  expect harms == []
}

test "so does clicking on any other button that gives way to something else" {
  set_time_limit(240s)
  routes: List<(Int, List<Text>)> = [
    (1963, ["How it works", "Back to the letters"]),
    (1963, [css(".lid-shelf button:first-child"), "Put them back"]),
    (1963, ["Start again", "Keep them"]),
    (1963, ["Start again", "Burn the letters"]),
    (1963, ["Start again", "Burn the letters", "Open her first letter"]),
    (2000, ["Go and see her"]),
  ]
  var harms = List<Text>()
  for (across, down) in windows[2..] {
    for (year, buttons) in routes {
      tab = open_draft(year)
      tab.resize(across, down)
      for button in buttons[..buttons.size - 1] {
        tab.click(button)
        wait(1s)
      }

      last = buttons[buttons.size - 1]
      if not counts_once(tab, last, 0.5) { harms.push("{last}, {across} wide") }
      tab.close()
    }
  }

  expect harms == []
}

test "and so does a double tap, though the finger comes down a little to one side" {
  tab = open_phone(664, year: 1961)
  tab.resize(900, 700)
  tab.tap("Ask: Clay")
  scroll_until(tab, post, 700.0 - tab.bounding_box(post).height)
  box = tab.bounding_box(post)
  tab.tap(post)
  wait(140ms)
  once = everything(tab)
  (x, y) = (box.x + box.width / 2.0 + 12.0, box.y + box.height / 2.0 - 12.0)
  tab.finger_down(css(".page"), x, y + scrolled(tab))
  tab.finger_up()
  expect tab.is_visible("2 of 40 sent") and everything(tab) == once
}
