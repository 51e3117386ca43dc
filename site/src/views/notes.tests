// In the life from seed 1, she has a villa from 1964 to 1971, and again from 1993.
import test_tabs { BrowserTab, css }
import ../helpers { her_answers, open_after, open_draft, send }
import ../parcels { asking, parcel }
import ../rules/drift { life_story }
import ../rules/facts { Topic }
import ../rules/game { Game, Parcel }
import ../words/prose { centimetres }

with test_tabs

// You learn of the villa in 1964, and then ask only about her bowls.
fn villa_then_bowls(until: Int) -> List<Parcel> {
  asking(:house, 1960, 1964) + asking(:bowls, 1965, until)
}

// The year that your picture gives for the topic, and then any "still so" or "no longer so".
fn dates(tab: BrowserTab, topic: Topic) -> List<Text> {
  tab.texts(css(".note-{topic.name} .year")) + tab.texts(css(".note-{topic.name} .since"))
}

const villa_again =
  "I’m in a villa in town again, after some years elsewhere. It is damp, of course."

const not_moved = "I haven’t moved, and nor has the furniture."

test "asked about a home that has come back, she says so, and it's news" {
  tab = open_after(villa_then_bowls(1992))
  send(tab, ["Ask: Home"])
  expect tab.texts(css(".mood b")) == ["guarded"]
  expect her_answers(tab) == [villa_again] and tab.texts(css(".ink-news")) == [villa_again]
  expect tab.texts(css(".fresh .summary")) == ["A damp villa in town"]
  expect dates(tab, :house) == ["1993"]
}

test "a fact that came back keeps its new year once it's confirmed, and at the visit" {
  set_time_limit(120s)
  tab = open_after(villa_then_bowls(1992) + asking(:house, 1993, 1994))
  expect her_answers(tab) == [not_moved]
  expect dates(tab, :house) == ["1993", "still so in 1994"]

  for _ in 1995..=1999 { send(tab, ["Ask: Bowls"]) }
  tab.click("Go and see her")
  expect tab.texts(css(".comparison .learned"))[3] == "1993"
  expect tab.texts(css("dd")) == ["4 of 10", "9 of 58", "1 of 40", "0 of 40", "0 of 18"]
}

test "assuming a fact that has come back counts in full, and she says that it's so again" {
  sent = villa_then_bowls(1992) + [parcel([:assume(:villa)])]
  expect Game.replay(1, sent).exchanges.last()?.score == 3
  tab = open_after(sent)
  expect tab.texts(css(".mood b")) == ["warm"]
  expect her_answers(tab) == [villa_again] and tab.texts(css(".ink-news")) == [villa_again]
  expect dates(tab, :house) == ["1993"]
}

test "she doesn't say “still” of a fact that she once denied" {
  // The true line keeps her open enough to deny the stale one.
  denied = parcel([:assume(:villa), :assume(:mixing_bowls)])
  tab = open_after(villa_then_bowls(1971) + [denied] + asking(:bowls, 1973, 1992))
  expect dates(tab, :house) == ["1964", "no longer so in 1972"]
  send(tab, ["Assume: Home"])
  expect her_answers(tab) == [villa_again]
  expect dates(tab, :house) == ["1993"]
}

test "when she's closed, she doesn't let on that a fact has come back" {
  tab = open_after(villa_then_bowls(1991) + [parcel([:assume(:plait)])])
  send(tab, ["Ask: Home"])
  expect tab.texts(css(".mood b")) == ["closed"]
  expect her_answers(tab) == ["The post office will always find me."]
  expect dates(tab, :house) == ["1964"]
}

test "when she really hasn't moved, she says so, and it isn't news" {
  tab = open_after(villa_then_bowls(1970))
  send(tab, ["Ask: Home"])
  expect her_answers(tab) == [not_moved] and tab.count(css(".ink-news, .fresh")) == 0
  expect dates(tab, :house) == ["1964", "still so in 1971"]
}

test "an opinion comes back, and what she thought in between stays unposted" {
  set_time_limit(120s)
  sent = asking(:bowls, 1960, 1971) + [parcel([:ask(:pots)])]
  tab = open_after(sent)
  expect her_answers(tab)
    == ["I’ve come back to thinking that pots are for using. For a while I didn’t."]
  expect dates(tab, :pots) == ["1972"]
  tab.close()

  visit = open_after(sent + asking(:bowls, 1973, 1999))
  visit.click("Go and see her")
  (slips, years) = (visit.texts(css(".slip")), visit.texts(css(".slip + small")))
  for (words, year) in [("paying the grocer", "1964"), ("another bowl", "1968")] {
    expect slips.find_where(slip => slip.contains(words)) is some(at) and years[at] == year
  }
}

test "while she's unhappily married, she doesn't deny that she's married" {
  // You hear of Tom in 1965. By 1972 they're barely speaking, but he's still her husband.
  tab = open_after(List.filled(12, parcel([:ask(:heart), :ask(:bowls)])))
  send(tab, ["Assume: Heart", "Assume: Bowls"])
  expect life_story(1)[1972 - 1959].has(:strained)
  expect dates(tab, :heart) == ["1965", "no longer so in 1972"]
  expect tab.texts(css(".note-heart s")) == ["Married to Tom, with no quarrels"]
  expect tab.texts(css(".answering"))[0]
    == "You wrote: “I picture you and Tom going on just as you began.”"
}

// Each item of your picture that gives a size, whole, as a screen reader would come to it.
fn items_with_a_size(tab: BrowserTab) -> List<Text> {
  tab.texts(css(".picture li")).filter(text => text.contains(" cm"))
}

test "confirming the kind of bowl doesn't confirm its size" {
  tab = open_draft(1963)
  send(tab, ["Assume: Bowls"])
  expect tab.texts(css(".note-bowls .summary")) == ["Porridge bowls"]
  expect dates(tab, :bowls) == ["1959", "still so in 1963"]
  expect items_with_a_size(tab) == ["Bowl size 15 cm in 1959"]
}

// What a letter does about her bowls. Its line about her glaze is there to keep her talking.
type Approach = ask | assume | leave

fn game_after(approaches: [Approach]) -> Game {
  var game = Game(1)
  for approach in approaches {
    if game.is_over() { break }
    glaze = game.picture.note(:glaze).fact
    game.send(match approach {
      :ask => parcel([:ask(:bowls), :assume(glaze)])
      :assume => parcel([:assume(game.picture.note(:bowls).fact), :assume(glaze)])
      :leave => parcel([:ask(:glaze)])
    })
  }

  game
}

test "a size is shown with a year in which it was true, and with nothing else" (
  approaches: List<Approach>,
) {
  set_time_limit(120s)
  game = game_after(approaches)
  tab = open_after(game.exchanges.map(exchange => exchange.parcel))
  year = game.exchanges.last_where(exchange => exchange.reply.rim is not none)?.reply.year else 1959
  rim = life_story(1)[year - 1959].rim
  expect items_with_a_size(tab) == ["Bowl size {centimetres(rim)} in {year}"]
}

test "at any width, the size has a row to itself, whether the kind is confirmed or denied" {
  (year, since) = each((1963, "still so in 1963"), (1965, "no longer so in 1965"))
  tab = open_draft(year)
  send(tab, ["Assume: Bowls", "Assume: On Father"])
  expect dates(tab, :bowls) == ["1959", since]
  for width in [1400, 800, 360] {
    tab.resize(width, 800)
    size = tab.bounding_box(css(".notes span", text: "15 cm in 1959"))
    for topic in Topic.all {
      row = tab.bounding_box(css(".note-{topic.name}"))
      expect size.y + size.height <= row.y or row.y + row.height <= size.y
    }
  }
}

// The dot is drawn by the style sheet, so only the room that it takes shows whether it's there.
const dot_width = 3.0

test "on a phone, “still so” doesn't take its dot to the next line" {
  tab = open_after(asking(:homecoming, 1960, 1961))
  tab.resize(1400, 800)
  dotted = tab.bounding_box(css(".since", text: "still so in 1961"))
  tab.resize(360, 800)
  dropped = tab.bounding_box(css(".since", text: "still so in 1961"))
  expect dropped.y > tab.bounding_box(css(".note-homecoming .topic")).y + 6.0
  expect dropped.width < dotted.width - dot_width
}

test "at any width, no line on the desk begins or ends with a dot" {
  set_time_limit(120s)

  // Every fact is confirmed, and then the one with the longest label may be denied.
  last = each(parcel([:ask(:clay)]), parcel([:assume(:red_clay), :assume(:back_soon)]))
  tab = open_after([
    parcel([:ask(:heart), :ask(:looks), :assume(:back_soon)]),
    parcel([:ask(:house), :ask(:young), :assume(:for_use)]),
    parcel([:ask(:father), :ask(:bowls), :assume(:honey)]),
    last,
  ])
  tab.resize(1400, 800)
  dotted = tab.bounding_boxes(css(".since"))
  expect dotted.size == 10
  for width in 320..=1400 by 20 {
    tab.resize(width, 800)
    (labels, columns) = (tab.bounding_boxes(css(".note .topic")), tab.bounding_boxes(css(".what")))
    for at, since in tab.bounding_boxes(css(".since")) {
      is_beside = since.y < labels[at].y + labels[at].height - 6.0 and since.x > labels[at].x
      expect is_beside or since.width < dotted[at].width - dot_width
      expect since.height == dotted[at].height
      expect since.x + since.width <= columns[at].x + columns[at].width
    }

    // Your two pieces of news have a dot in their headings, which each keep to one line.
    expect tab.bounding_boxes(css(".offer small")).all(heading => heading.height < 20.0)
  }
}
