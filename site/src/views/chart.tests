import test_tabs { BrowserTab, css, role, wait }
import ../helpers { open_after, open_phone, open_visit, scroll_until, scrolled }
import ../parcels { asking }
import ../rules/facts { Topic }

with test_tabs

test "her forty years show when you heard of each spell, and what you missed" {
  tab = open_visit()
  expect tab.count(css(".strand-heart .spell")) == 7
  expect tab.is_visible(role(:img, "A commune up the valley, 1972 to 1980. You heard in 1972."))
  ruth = ".strand-heart .spell:last-child"
  expect tab.name_of(css(ruth)) == "An easy life with Ruth, 1990 to 1999. You weren’t told."

  // She has had ten of the forty-one years with Ruth, and you missed all of them.
  width = tab.bounding_box(css(ruth)).width
  expect (width / tab.bounding_box(css(".strand-heart")).width - 10.0 / 41.0).abs() < 0.005
  expect tab.bounding_box(css("{ruth} .unheard")).width > width - 4.0
  expect (
    tab.bounding_box(css(".decades span", text: "1990")).x - tab.bounding_box(css(ruth)).x
  ).abs() < 1.0
}

test "a spell is shaded for just the years before you heard of it" {
  tab = open_after(asking(:clay, 1960, 1974) + asking(:house, 1975, 1999))
  tab.click("Go and see her")

  // She was up the valley for nine years from 1972, and you heard in 1975.
  valley = ".strand-house .spell:nth-child(3)"
  share = tab.bounding_box(css("{valley} .unheard")).width / tab.bounding_box(css(valley)).width
  expect (share - 3.0 / 9.0).abs() < 0.02
}

test "the keyboard can read a spell that's too short for its words" {
  tab = open_visit()
  tab.resize(each(1280, 360), 800)
  tab.focus(role(:group, "Her forty years"))

  // Her eighth kind of bowl came in the last year.
  for _ in 1..=8 { tab.press("tab") }
  wait(1s)
  expect tab.texts(role(:tooltip)) == ["Soup bowls, for the railways, 1999. You weren’t told."]
}

const heading = css("h3", text: "Her forty years")

fn open_chart() -> BrowserTab {
  tab = open_phone(800, year: 2000, seed: 2)
  tab.tap("Go and see her")
  wait(1s)
  tab
}

fn tips(tab: BrowserTab) -> List<Text> { tab.texts(role(:tooltip)) }

// Just these words are up, and their box is wholly in the window.
fn shows(tab: BrowserTab, words: Str, width: Int, height: Int) -> Bool {
  if tips(tab) != [Text(words)] { return false }
  box = tab.bounding_box(role(:tooltip))
  0.0 <= box.x
    and box.x + box.width <= F64(width)
    and 0.0 <= box.y
    and box.y + box.height <= F64(height)
}

test "a tap on a spell that's too short for its words shows them, until you tap elsewhere" {
  tab = open_chart()
  tab.tap(css(".strand-clay .spell:last-child"))
  wait(2s)
  expect shows(tab, "Other potters’ scraps, 1999. You weren’t told.", 390, 800)
  tab.tap(heading)
  expect tips(tab) == []
}

test "a tap on any spell shows all that the mouse gets, wholly on the screen" {
  set_time_limit(240s)
  (width, height) = each((320, 568), (844, 390))
  tab = open_chart()
  tab.resize(width, height)
  spells = Topic.all.flat_map(
    topic => List.filled_by(
      tab.count(css(".strand-{topic.name} .spell")),
      at => css(".strand-{topic.name} .spell:nth-child({at + 1})"),
    )
  )
  unread = spells.filter(spell => {
    tab.tap(spell)
    not shows(tab, tab.attribute(spell, "data-tip") else "", width, height)
  })

  expect spells.size > 50 and unread.size == 0
}

const first_clay = css(".strand-clay .spell:first-child")

test "a swipe scrolls the chart or the page, puts the words away, and brings up no others" {
  (right, down) = each((-90.0, 0.0), (0.0, 90.0))
  tab = open_chart()
  scroll_until(tab, first_clay, 400.0)
  tab.tap(first_clay)
  expect tips(tab).size == 1
  before = tab.bounding_box(first_clay)
  tab.finger_down(first_clay, 20.0, 10.0)
  tab.finger_move(first_clay, 20.0 + right, 10.0 + down)
  tab.finger_up()
  after = tab.bounding_box(first_clay)
  expect (after.x < before.x, after.y > before.y) == (right < 0.0, down > 0.0)
  expect tips(tab) == []
}

test "the words stay for a second tap on their spell, and go when a wheel scrolls the page" {
  tab = open_chart()
  for _ in 0..2 { tab.tap(first_clay) }
  wait(2s)
  expect tips(tab) == [tab.name_of(first_clay)]
  before = scrolled(tab)
  tab.scroll_by(heading, 0.0, -40.0)
  wait(1s)
  expect scrolled(tab) < before and tips(tab) == []
}

test "the mouse still gets one tooltip, which a click puts away" {
  tab = open_visit()
  scroll_until(tab, heading, 200.0)
  wait(1s)
  tab.hover(first_clay)
  wait(1s)
  expect tips(tab) == [tab.name_of(first_clay)]
  tab.click(first_clay)
  expect tips(tab) == []
}
