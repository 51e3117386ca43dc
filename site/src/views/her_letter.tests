// She knows only the news that you've told her.
import test_tabs { BrowserTab, css }
import ../helpers { her_answers, open_after }
import ../parcels { asking, parcel }
import ../rules/calendar { WritingYear }
import ../rules/diary { Piece }
import ../rules/facts { Tone }
import ../rules/letter { Line }

with test_tabs

data Sent { year: Int, lines: List<Line> }

fn sharing(year: WritingYear, tone: Tone) -> Sent {
  Sent { year, lines: [:share(Piece { year, tone }.news())] }
}

// Opens the desk at her answer in this year. Every other letter has only asked about her clay.
fn open_in(year: Int, letters: [Sent], seed: Int = 1) -> BrowserTab {
  var sent = asking(:clay, 1960, year)
  for letter in letters { sent[letter.year - 1960] = parcel(letter.lines) }
  open_after(sent, seed: seed)
}

// Whether her answer to the one line that you wrote has any of these words.
fn uses_any(tab: BrowserTab, words: [Str]) -> Bool {
  [text] = her_answers(tab) else panic("there's one answer")
  text.lower_ascii().words().list().any(word => words.has(word.replace(".", "").replace(",", "")))
}

const sleep_when_he_sleeps = "Leave the buckets. Sleep when he sleeps."

test "she doesn't know of Arthur's illness if you've only said that you're tired" {
  tab = open_in(1990, [sharing(1990, :sore)])
  words = her_answers(tab)
  expect tab.texts(css(".mood b")) == ["guarded"]
  expect not uses_any(tab, ["arthur", "he", "him", "his", "ill", "illness"])
  tab.click("1990: a lid of 15 cm, far too small")
  expect her_answers(tab, within: "dialog") == words
}

test "she does if you told her that he got lost, wherever you read her letter" {
  letters = [sharing(1989, :sore), sharing(1990, :sore)]
  tab = open_in(1990, letters)
  expect her_answers(tab) == [sleep_when_he_sleeps]
  tab.close()

  later = open_in(1999, letters)
  later.click("1990: a lid of 15 cm, far too small")
  expect her_answers(later, within: "dialog") == [sleep_when_he_sleeps]
  later.press("escape")
  later.click("Go and see her")
  later.click(css(".pot-shelf button:nth-child(31)"))
  expect her_answers(later, within: "dialog") == [sleep_when_he_sleeps]
}

test "she has read the news that she passed over while she was closed" {
  stale = Sent { year: 1987, lines: [:assume(:plait), :assume(:bakery)] }
  tab = open_in(1990, [stale, sharing(1989, :sore), sharing(1990, :sore)])
  expect tab.texts(css(".mood b")) == ["guarded"] and her_answers(tab) == [sleep_when_he_sleeps]
  tab.click("1989: a lid of 15 cm, she didn’t say how it sat")
  expect tab.texts(css("dialog .mood b")) == ["closed"]
  expect tab.texts(css("dialog .silence")) == ["She says nothing about this."]
}

test "she doesn't know who planted the walnut, or what he said, unless you told her" {
  tab = open_in(1997, [sharing(1997, :glad)], seed: 2)
  expect tab.is_visible("Your news struck a chord.")
  expect not uses_any(tab, ["arthur", "he", "right", "wait"])
}

test "she has read the news that hurt her" {
  tab = open_in(1997, [sharing(1975, :glad), sharing(1997, :glad)], seed: 2)
  expect her_answers(tab) == ["So Arthur was right. You could wait."]
  tab.click("1975: a lid of 15 cm, far too small")
  expect tab.texts(css("dialog .ink-cold"))
    == ["I’m glad that one of us has had luck in that line."]
}

test "she doesn't know that the child is a girl, and answers in kind all the same" {
  tab = open_in(1995, [sharing(1995, :glad)])
  expect not uses_any(tab, ["her", "him", "she", "he"])
  expect tab.texts(css(".fresh .summary")) == ["Great bread bowls"]
  expect tab.texts(css(".measure")) == ["Bowl size 28 cm in 1995"]
}

test "she does if you told her of Peter's daughter" {
  tab = open_in(1995, [sharing(1990, :glad), sharing(1995, :glad)])
  expect her_answers(tab) == ["Beginner’s luck. Don’t tell her about us."]
}

test "she didn't mark the hour of a funeral that she's only now hearing of" {
  earlier = each(List<Sent>(), [sharing(1989, :sore), sharing(1991, :sore)])
  expect not uses_any(open_in(1992, earlier + [sharing(1992, :sore)]), ["hour"])
}
