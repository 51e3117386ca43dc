import test_tabs { css }
import ../helpers { open_after, open_draft, open_visit }
import ../parcels { parcel }
import ../rules/drift { life_story }
import ../rules/facts { Fact, Topic }
import ../rules/game { Game, Parcel }
import ../words/wording { wording }
import ./side_by_side { expect_whole_words, line_height }

with test_tabs

test "the facts sort by the year that you learned them, and ties keep their order" {
  others: List<Text> = [
    "Bowls", "Glaze", "Home", "Heart", "Children", "Looks", "On pots", "On Father",
    "On coming home",
  ]
  tab = open_draft(2000)
  tab.click("Go and see her")
  tab.click("Learned in")
  expect tab.texts(css(".comparison .caption")) == others + ["Clay"]
  expect tab.texts(css(".comparison .learned")).last() == "1999"
  tab.click("Learned in")
  expect tab.texts(css(".comparison .caption")) == [Text("Clay")] + others
}

test "on a phone, no fact takes more lines than it has words" {
  tab = open_visit()
  tab.resize(each(320, 360), 800)
  for words in ["Soup bowls, for the railways", "Red earthenware", "Grey stoneware"] {
    height = tab.bounding_box(css(".comparison :is(.believed, .actual)", text: words)).height
    expect (height / line_height).round() <= F64(words.words().list().size)
  }

  expect_whole_words(tab, ".comparison")
}

data Save { seed: Int, sent: List<Parcel> }

// Each letter guesses at one fact that's true that year and isn't among `pictured`, if there's one
// on a subject that you haven't guessed at yet.
fn guessing(seed: Int, pictured: Set<Fact>) -> Save {
  var topics = Set<Topic>(), sent = List<Parcel>()
  for life in life_story(seed)[1..] {
    guess = Fact.all.first_where(
      fact => life.has(fact) and not pictured.has(fact) and not topics.has(fact.topic)
    )
    if guess is some(fact) { topics.add(fact.topic) }
    sent.push(if guess is some(fact) { parcel([:assume(fact)]) } else { parcel([]) })
  }

  Save { seed, sent }
}

// Between them, these visits have every fact in your picture. Beside it they have every fact that
// she ends with in any of 200 lives.
fn visits_with_every_fact() -> List<Save> {
  var pictured = Set<Fact>(), actual = Set<Fact>(), saves = List<Save>()
  for seed in 1..=200 {
    (save, before) = (guessing(seed, pictured), pictured.size + actual.size)
    (picture, woman) = (Game.replay(seed, save.sent).picture, life_story(seed)[40])
    for topic in Topic.all {
      pictured.add(picture.note(topic).fact)
      actual.add(woman.about(topic))
    }

    if pictured.size + actual.size > before { saves.push(save) }
  }

  saves
}

test "no word of any fact is split or cut off, from 320 pixels up" {
  set_time_limit(960s)
  var pictured = Set<Text>()
  for save in visits_with_every_fact() {
    tab = open_after(save.sent, seed: save.seed)
    tab.click("Go and see her")
    for text in tab.texts(css(".comparison .believed")) { pictured.add(text) }
    expect tab.texts(css(".comparison .word")).join(" ")
      == tab.texts(css(".comparison :is(.believed, .actual)")).join(" ")

    // The table's three layouts begin at 320, 545 and 769 pixels.
    for width in [320, 360, 414, 545, 737, 769, 1400] {
      tab.resize(width, 800)
      expect_whole_words(tab, ".comparison")
    }

    tab.close()
  }

  expect Fact.all.all(fact => pictured.has(wording(fact).summary))
}
