import test_tabs { BrowserTab, css, role, wait }
import ../helpers { open_phone, open_visit, scroll_until, scrolled }
import ../rules/facts { Topic }

with test_tabs

const heading = css("h3", text: "Her forty years")

fn open_chart() -> BrowserTab {
  tab = open_phone(800, year: 2000, seed: 2)
  tab.tap("Go and see her")
  wait(1s)
  tab
}

fn tips(tab: BrowserTab) -> List<Text> { tab.texts(role(:tooltip)) }

// Just these words are up, and their box is wholly in the window.
fn shows(tab: BrowserTab, words: Str, width: Int, height: Int) -> Bool {
  if tips(tab) != [Text(words)] { return false }
  box = tab.bounding_box(role(:tooltip))
  0.0 <= box.x
    and box.x + box.width <= F64(width)
    and 0.0 <= box.y
    and box.y + box.height <= F64(height)
}

test "a tap on a spell that's too short for its words shows them, until you tap elsewhere" {
  tab = open_chart()
  tab.tap(css(".strand-clay .chapter:last-child"))
  wait(2s)
  expect shows(tab, "Other potters’ scraps, 1999. You weren’t told.", 390, 800)
  tab.tap(heading)
  expect tips(tab) == []
}

test "a tap on any spell shows all that the mouse gets, wholly on the screen" {
  set_time_limit(240s)
  (width, height) = each((320, 568), (844, 390))
  tab = open_chart()
  tab.resize(width, height)
  spells = Topic.all.flat_map(
    topic => List.filled_by(
      tab.count(css(".strand-{topic.name} .chapter")),
      at => css(".strand-{topic.name} .chapter:nth-child({at + 1})"),
    )
  )
  unread = spells.filter(spell => {
    tab.tap(spell)
    not shows(tab, tab.attribute(spell, "data-tip") else "", width, height)
  })

  expect spells.size > 50 and unread.size == 0
}

const first_clay = css(".strand-clay .chapter:first-child")

test "a swipe scrolls the chart or the page, puts the words away, and brings up no others" {
  (right, down) = each((-90.0, 0.0), (0.0, 90.0))
  tab = open_chart()
  scroll_until(tab, first_clay, 400.0)
  tab.tap(first_clay)
  expect tips(tab).size == 1
  before = tab.bounding_box(first_clay)
  tab.finger_down(first_clay, 20.0, 10.0)
  tab.finger_move(first_clay, 20.0 + right, 10.0 + down)
  tab.finger_up()
  after = tab.bounding_box(first_clay)
  expect (after.x < before.x, after.y > before.y) == (right < 0.0, down > 0.0)
  expect tips(tab) == []
}

test "the words stay for a second tap on their spell, and go when a wheel scrolls the page" {
  tab = open_chart()
  for _ in 0..2 { tab.tap(first_clay) }
  wait(2s)
  expect tips(tab) == [tab.name_of(first_clay)]
  before = scrolled(tab)
  tab.scroll_by(heading, 0.0, -40.0)
  wait(1s)
  expect scrolled(tab) < before and tips(tab) == []
}

test "the mouse still gets one tooltip, which a click puts away" {
  tab = open_visit()
  scroll_until(tab, heading, 200.0)
  wait(1s)
  tab.hover(first_clay)
  wait(1s)
  expect tips(tab) == [tab.name_of(first_clay)]
  tab.click(first_clay)
  expect tips(tab) == []
}
