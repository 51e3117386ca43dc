// She asks after you, and you answer. Each game is played through the page, and in any year that a
// test doesn't name, your letter only asks about her clay.
import test_tabs { BrowserTab, css }
import ./helpers { ask_about_clay, her_answers, open_after, open_draft, send }

with test_tabs

const good_answer = css(".answers .offer-glad")
const bad_answer = css(".answers .offer-sore")
const good_news = css(".news .offer-glad")
const bad_news = css(".news .offer-sore")

// The draft's heading for her postscript, and then the heading of each answer that it offers.
fn offers(tab: BrowserTab) -> List<Text> { tab.texts(css(".answers :is(h3, small)")) }

fn go_to_the_visit(tab: BrowserTab, from: Int) {
  ask_about_clay(tab, from, 1999)
  tab.click("Go and see her")
}

// Each piece in her picture of you, and then the years that she learned them.
fn her_picture(tab: BrowserTab) -> List<Text> {
  tab.texts(css(".her-picture .believed:has(small)")) + tab.texts(css(".her-picture .learned"))
}

// How many letters had news of you, and how many of her postscripts you answered.
fn counts(tab: BrowserTab) -> List<Text> { tab.texts(css("dd"))[3..] }

fn mood(tab: BrowserTab) -> Text { tab.texts(css(".mood b")).join(" ") }

test "she first asks about your heart, when hers has changed, and then in every other year" {
  set_time_limit(120s)
  tab = open_draft(1960)
  expect tab.count(css(".postscript")) == 0
  var asked = Map<Int, Text>()
  for year in 1960..=1999 {
    send(tab, ["Ask: Clay"])
    for words in tab.texts(css(".postscript")) { asked[year] = words }
    expect tab.count(css(".answers")) == tab.count(css(".postscript"))
    if year == 1963 {
      expect tab.texts(css(".note-heart .summary")) == ["Nobody yet, and glad of it"]
      expect tab.texts(css(".note-heart .year")) == ["1959"]
    }
  }

  expect asked.keys() == List.filled_by(18, at => 1963 + 2 * at)
  expect asked.get(1963) == "P.S. Tell me something from the heart. It needn’t be tidy."
  expect asked.get(1965) == "P.S. Never mind my bowls. How goes your half of the bargain?"
  tab.click("Go and see her")
  expect tab.count(css(".never")) == 10 and counts(tab) == ["0 of 40", "0 of 18"]
  expect tab.texts(css("dt")).last() == "questions of hers answered"
}

test "an old letter keeps its postscript, as the last thing in it" {
  tab = open_draft(1964)
  words = tab.texts(css(".air-letter > .postscript:last-child"))
  ask_about_clay(tab, 1964, 1965)
  tab.click("1963: a lid of 15 cm, a little small")
  expect words.size == 1 and tab.texts(css("dialog .postscript")) == words
}

test "good news that she asked for doesn't hurt, though her own clay is a sore subject" {
  set_time_limit(120s)
  tab = open_draft(1976)
  expect offers(tab)
    == ["Her question · Clay", "Good news · Clay", "Bad news · From your diary, 1973"]
  expect tab.texts(css(".tiding")) == [
    "The drought has bared the old pit, and I’m digging like a child.",
    "They want to put the bypass through our clay field.",
    "The well is dry, and a crack has opened from cellar to roof.",
  ]
  send(tab, [good_answer])
  expect her_answers(tab) == ["Look out for my left boot. I lost it in 1946."]
  expect tab.count(css(".ink-cold, .chord")) == 0 and mood(tab) == "guarded"
  go_to_the_visit(tab, 1977)
  expect counts(tab) == ["1 of 40", "1 of 18"]
}

const wedding = "From my diary, 1963: I married Arthur in the snow. We went to church on a tractor."

test "the draft repeats her postscript, and an answer takes the letter's one line of news" {
  tab = open_draft(1964)
  expect offers(tab) == ["Her question · Heart", "Good news · From your diary, 1963"]
  expect tab.texts(css(".asked")) == ["“Tell me something from the heart. It needn’t be tidy.”"]
  for choice in ["Ask: Clay", "Ask: Bowls", "Assume: Glaze"] { tab.click(choice) }
  expect tab.is_disabled(good_answer)

  tab.click("Assume: Glaze")
  tab.click(bad_news)
  tab.click(good_answer)
  tab.reload()
  lines = tab.texts(css(".written span"))
  expect lines.size == 3 and lines[2] == wedding
  expect tab.attribute(good_answer, "aria-pressed") == "true"
  expect tab.attribute(bad_news, "aria-pressed") == "false"
}

test "a page that strikes a chord warms her, is answered in kind, and keeps its year" {
  tab = open_draft(1964)
  send(tab, [good_answer])
  expect her_answers(tab)
    == ["A tractor! I’d have given a year’s pots to see you climb down from it."]
  expect tab.is_visible("Your news struck a chord.") and mood(tab) == "warm"
  expect tab.texts(css(".fresh .summary")) == ["Walking out with Tom"]
  expect tab.texts(css(".note-heart .year")) == ["1964"]
  tab.click("1964: a lid of 15 cm, a little small")
  expect tab.texts(css("dialog .line")) == [wedding]
  expect tab.texts(css("dialog .answering")) == ["You wrote: “{wedding}”"]
}

fn words_on_the_walnut(tab: BrowserTab) -> List<Text> {
  ask_about_clay(tab, 1977, 1996)
  send(tab, [css(".offer-glad", showing: "The walnut has fruited")])
  her_answers(tab)
}

test "the walnut doesn't hurt as an answer, and she harks back to it" {
  set_time_limit(120s)
  tab = open_draft(1976, seed: 2)
  expect offers(tab) == [
    "Her question · Heart",
    "Good news · From your diary, 1975",
    "Bad news · From your diary, 1970",
  ]
  send(tab, [good_answer])
  expect tab.count(css(".ink-cold, .chord")) == 0 and mood(tab) == "guarded"
  expect words_on_the_walnut(tab) == ["So Arthur was right. You could wait."]
}

test "the quarrel draws her out, and tells her nothing of the walnut" {
  set_time_limit(120s)
  tab = open_draft(1976, seed: 2)
  send(tab, [bad_answer])
  expect mood(tab) == "warm"
    and tab.texts(css(".fresh .summary")) == ["Parted from Tom, and lonely"]
  expect words_on_the_walnut(tab)
    == ["All day! That bench never got five minutes out of Father. Save me a nut."]
}

test "if you've told her all there is, the draft says so and offers the year's news as usual" {
  set_time_limit(120s)
  tab = open_draft(1961, seed: 2)
  send(tab, [bad_news])
  ask_about_clay(tab, 1962, 1963)
  expect offers(tab) == ["Her question · Bowls"]
  expect tab.is_visible("You have nothing to tell her on this subject.")
  expect tab.texts(css(".news :is(h3, small)")) == [
    "Your news this year. You may share one piece.",
    "Good news · On pots",
    "Bad news · Children",
  ]
  go_to_the_visit(tab, 1964)
  expect counts(tab) == ["1 of 40", "0 of 18"]
}

test "news that hurt has still been told, so the piece before it is offered" {
  set_time_limit(120s)
  tab = open_draft(1975, seed: 2)
  send(tab, [good_news])
  expect tab.texts(css(".ink-cold")) == ["I’m glad that one of us has had luck in that line."]
  expect offers(tab) == [
    "Her question · Heart",
    "Good news · From your diary, 1963",
    "Bad news · From your diary, 1970",
  ]
  send(tab, [good_answer])

  // The wedding came in a later letter, but the walnut is the later news.
  go_to_the_visit(tab, 1977)
  expect counts(tab) == ["2 of 40", "1 of 18"]
  expect her_picture(tab)
    == ["1975: Arthur has planted me a walnut. He says that we can wait.", "1975"]
  expect tab.texts(css(".her-picture .actual"))[4]
    == "1991: Arthur asks me, very politely, when his wife is coming."
}

test "she passes over an answer while she's closed, and doesn't ask again until she opens" {
  set_time_limit(120s)
  tab = open_draft(1974)
  expect offers(tab)[..2] == ["Her question · Home", "Good news · From your diary, 1971"]
  send(tab, ["Assume: Looks", "Assume: Glaze", good_answer])
  expect mood(tab) == "closed" and tab.count(css(".silence")) == 3
  for year in 1975..=1977 {
    expect tab.count(css(".postscript")) == 0
    ask_about_clay(tab, year, year)
  }

  expect offers(tab)[0] == "Her question · Bowls"
  go_to_the_visit(tab, 1978)
  expect counts(tab) == ["1 of 40", "1 of 17"]
  expect her_picture(tab)
    == ["1971: We have an indoor lavatory. People come to look at it.", "1974"]
}

test "your last letter can answer her" {
  burial = "We buried Arthur in June. I kept looking for you at the back."
  tab = open_draft(1999, seed: 19)
  expect offers(tab) == [
    "Her question · On coming home",
    "Good news · On coming home",
    "Bad news · From your diary, 1992",
  ]
  expect tab.texts(css(".answers .tiding"))
    == ["I’ve bought a ticket, Hess. I land on the second of January.", burial]
  expect tab.texts(css(".news :is(h3, .tiding)"))
    == ["Or share this year’s news instead.", "I’ve let the kiln go out. This is the last lid."]
  send(tab, [bad_answer])
  expect her_answers(tab)
    == ["I am so sorry. You were looking round for me, and I was doing something ordinary."]
  expect tab.is_visible("Your news struck a chord.") and mood(tab) == "warm"
  tab.click("Go and see her")
  expect counts(tab) == ["1 of 40", "1 of 19"] and her_picture(tab) == ["1992: {burial}", "1999"]
}

test "the guide explains her postscripts, and says so if this game has none" {
  has_postscripts = each(true, false)
  tab = open_after([], has_postscripts: has_postscripts)
  tab.click("How it works")
  for words in [
    "Her postscript is a hint.",
    "Only your next letter can answer.",
    "it never hurts",
  ] {
    expect tab.has_text(css(".guide"), words)
  }

  expect tab.has_text(css(".guide"), "begun before she took to asking") == not has_postscripts
}
