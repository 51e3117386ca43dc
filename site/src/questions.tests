// She asks after you, and you answer. Each game is played through the page, and in any year that a
// test doesn't name, your letter only asks about her clay.
import test_tabs { css }
import ./helpers { ask_about_clay, open_draft, send }

with test_tabs

test "she first asks about your heart, when hers has changed, and then in every other year" {
  set_time_limit(120s)
  tab = open_draft(1960)
  expect tab.count(css(".postscript")) == 0
  var asked = Map<Int, Text>()
  for year in 1960..=1999 {
    send(tab, ["Ask: Clay"])
    for words in tab.texts(css(".postscript")) { asked[year] = words }
    if year == 1963 {
      expect tab.texts(css(".note-heart .summary")) == ["Nobody yet, and glad of it"]
      expect tab.texts(css(".note-heart .year")) == ["1959"]
    }
  }

  expect asked.keys() == List.filled_by(18, at => 1963 + 2 * at)
  expect asked.get(1963) == "P.S. Tell me something from the heart. It needn’t be tidy."
  expect asked.get(1965) == "P.S. Never mind my bowls. How goes your half of the bargain?"
}

test "an old letter keeps its postscript, as the last thing in it" {
  tab = open_draft(1964)
  words = tab.texts(css(".air-letter > .postscript:last-child"))
  ask_about_clay(tab, 1964, 1965)
  tab.click("1963: a lid of 15 cm")
  expect words.size == 1 and tab.texts(css("dialog .postscript")) == words
}

test "good news that she asked for doesn't hurt, though her own clay is a sore subject" {
  tab = open_draft(1976)
  send(tab, [css(".offer-glad")])
  expect tab.texts(css(".answering + .passage"))
    == ["Look out for my left boot. I lost it in 1946."]
  expect tab.count(css(".ink-cold, .chord")) == 0 and tab.texts(css(".mood b")) == ["guarded"]
}
