// The whole parcel can be packed and posted in a window of 1280 by 800, with no scrolling.
import test_tabs { BoundingBox, BrowserTab, css }
import ../helpers { open_after, open_draft, store_save }
import ../parcels { asking }
import ../rules/facts { Fact }
import ../rules/game { Game }
import ../rules/letter { Letter }
import ../rules/progress { Progress }
import ../words/wording { wording }

with test_tabs

fn bottom(box: BoundingBox) -> F64 { box.y + box.height }

// The page is at its top, and each of these is in the window and clear of the others.
fn expect_in_view(tab: BrowserTab, parts: Str, count: Int, height: F64 = 800.0) {
  expect tab.bounding_box(css(".masthead")).y == 0.0
  boxes = tab.bounding_boxes(css(parts))
  expect boxes.size == count
  for at, box in boxes {
    expect box.height > 0.0 and bottom(box) <= height and box.x + box.width <= 1280.0
    expect not boxes[..at].any(other => other.overlaps(box))
  }
}

const essentials = ".written span, .size input, .size output, .post"

test "with her postscript on the draft, your three lines, the lid's width and the button are in view" {
  tab = open_draft(1976, seed: 2, has_touch_screen: each(false, true))
  tab.resize(1280, 800)
  for choice in ["Ask: Home", "Ask: Heart", css(".offer", showing: "walnut")] { tab.click(choice) }
  expect_in_view(tab, "{essentials}, .finish button", 17)

  // The button stays in the window even when the parcel is a little too tall for it.
  tab.resize(1280, 768)
  expect_in_view(tab, essentials, 6, height: 768.0)
  tab.click("Post the parcel")
  expect tab.is_visible("Devon, 1977")
}

// Your two longest assumptions, and the longest news that the draft offers.
fn longest_letter(game: Game) -> Letter {
  facts = Fact.all.sorted_by(fact => -wording(fact).assumed.size)
  second =
    facts.first_where(fact => fact.topic != facts[0].topic) else panic("there are ten topics")
  year = WritingYear(game.latest_year() + 1)
  news = Tone.all
    .filter_map(tone => game.answer_on_offer(tone))
    .map(piece => Line.telling(piece, year))
    .filter(line => line is :recall(_))
    .max_by(line => line_text(line, year).size)
  Letter.of([
    :assume(facts[0]),
    :assume(second),
    news else :share(Piece { year, tone: :glad }.news()),
  ])
}

test "so is the whole wheel, in each draft of a game, with the longest lines" {
  set_time_limit(240s)
  seed = each(1, 2, 3)
  tab = open_after([], seed: seed)
  tab.resize(1280, 800)
  for year in 1960..=1999 {
    sent = asking(:clay, 1960, year - 1)
    letter = longest_letter(Game.replay(seed, sent))
    store_save(tab, Progress { seed, has_postscripts: true, sent, letter })
    expect tab.is_visible("Devon, {year}")
    expect_in_view(tab, "{essentials}, .wheel > svg, .known, .finish button", 19)
  }
}

test "the lid on the wheel is to scale while it makes room for her postscript" {
  tab = open_draft(1976, seed: 2)
  tab.resize(1280, 800)
  drawing = tab.bounding_box(css(".wheel > svg"))
  scale = tab.bounding_box(css(".ghost-bowl")).width / 150.0
  expect scale > 0.4
  for width in [60, 155, 320] {
    tab.type("Width of the lid", "{width}")
    brim = tab.bounding_box(css(".wheel .brim"))
    expect (brim.width / scale - F64(width)).abs() < 1.0
    expect drawing.x <= brim.x and brim.x + brim.width <= drawing.x + drawing.width
  }
}
