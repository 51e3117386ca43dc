// accidents.tests has the signals that Chromium really sends. It can't make a page coast.
fn widths_kept(signals: [Signal]) -> List<Int> {
  var finger = Finger.away, kept = List<Int>()
  for signal in signals {
    if width_kept(finger, signal) is some(width) { kept.push(width) }
    finger = finger_after(finger, signal)
  }

  kept
}

test "a tap keeps its width, unless the page was moving as the finger landed or lifted" {
  (landed_still, lifted_still) = (each(true, false), each(true, false))
  kept =
    widths_kept([:touch_began(landed_still), :slid(200), :released, :touch_ended(lifted_still)])
  expect kept == if landed_still and lifted_still { [200] } else { [] }
}

test "a drag keeps only its last width, even if it began by stopping the page" {
  drag = [Signal.touch_began(each(true, false)), :slid(200), :touch_moved, :slid(205), :slid(210)]
  expect widths_kept(drag) == []
  expect widths_kept(drag + [:released, :touch_ended(true)]) == [210]
}

test "a finger that scrolls keeps nothing, and leaves the keys working" {
  swipe = [Signal.touch_began(true), :slid(200), :touch_moved, :scroll_began, :slid(205)]
  expect widths_kept(swipe + [each(Signal.touch_ended(true), :touch_canceled), :slid(155)]) == [155]
}
