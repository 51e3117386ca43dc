// When the slider's width is kept. The browser reports a width as soon as a finger lands, before it
// knows whether the page is to scroll. So a finger's is kept only as it lifts from a tap or a drag.
import ../rules/life { Width }

// What a finger on the slider is doing, with the width that it would set. One that's `braking` has
// landed on a page that's still moving.
pub type Finger = away | tapping(Width?) | braking | dragging(Width?) | scrolling

// What the browser says of the slider. It has `slid` for the mouse and the keys, too.
pub type Signal =
  | slid(Width)
  | touch_began(is_page_still: Bool)
  | touch_moved
  | touch_ended(is_page_still: Bool)
  | touch_canceled
  | released
  | scroll_began

// `released` doesn't come for any finger once the page has begun to scroll.
pub table width_kept(finger: Finger, signal: Signal) -> Width? {
  :away            | :slid(width)       => width
  :tapping(width)  | :touch_ended(true) => width
  :dragging(width) | :released          => width
  _                | _                  => none
}

pub table finger_after(finger: Finger, signal: Signal) -> Finger {
  _                       | :touch_began(true)                 => :tapping(none)
  _                       | :touch_began(false)                => :braking
  _                       | :touch_ended(_) or :touch_canceled => :away
  :away                   | _                                  => :away
  _                       | :scroll_began                      => :scrolling
  :tapping(_) or :braking | :touch_moved                       => :dragging(none)
  :tapping(_)             | :slid(width)                       => :tapping(width)
  :dragging(_)            | :slid(width)                       => :dragging(width)
  _                       | _                                  => finger
}
