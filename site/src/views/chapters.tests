import test_tabs { BrowserTab, css, role, wait }
import ../helpers { open_phone }

with test_tabs

const heading = css("h3", text: "Her forty years")

fn open_chart(height: Int = 800) -> BrowserTab {
  tab = open_phone(height, year: 2000, seed: 2)
  tab.tap("Go and see her")
  wait(1s)
  tab
}

fn tips(tab: BrowserTab) -> List<Text> { tab.texts(role(:tooltip)) }

// Just these words are up, and their box is wholly in the window.
fn shows(tab: BrowserTab, words: Str, width: Int, height: Int) -> Bool {
  if tips(tab) != [Text(words)] { return false }
  box = tab.bounding_box(role(:tooltip))
  0.0 <= box.x
    and box.x + box.width <= F64(width)
    and 0.0 <= box.y
    and box.y + box.height <= F64(height)
}

test "a tap on a spell that's too short for its words shows them, until you tap elsewhere" {
  tab = open_chart()
  tab.tap(css(".strand-clay .chapter:last-child"))
  wait(2s)
  expect shows(tab, "Other potters’ scraps, 1999. You weren’t told.", 390, 800)
  tab.tap(heading)
  expect tips(tab) == []
}
