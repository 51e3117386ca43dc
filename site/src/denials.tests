// A denial, read as you'd read it: under the line of yours that it answers.
import test_tabs { BrowserTab, css }
import ./helpers { open_draft, send }
import ./rules/facts { Topic }

with test_tabs

// Her mood, your first line, and her answer to it.
fn first_answer(tab: BrowserTab) -> List<Text> {
  [".mood b", ".answering", ".ink-cold"].map(part => tab.texts(css(part))[0])
}

fn struck_out(tab: BrowserTab, topic: Topic) -> List<Text> {
  ["s", ".year", ".since"].flat_map(part => tab.texts(css(".note-{topic.name} {part}")))
}

// Three letters from this year on, which win her confidence and then ask what she's hiding.
fn draw_her_out(seed: Int, year: Int, question: Str) -> BrowserTab {
  tab = open_draft(year, seed: seed)
  send(tab, ["Ask: Bowls", "Ask: Glaze"])
  send(tab, ["Assume: Clay", "Assume: Bowls", "Assume: Glaze"])
  send(tab, ["Assume: Clay", question])
  tab
}

test "once Ruth is well, she denies no hope of yours, and doesn't say how Ruth is" {
  tab = draw_her_out(4, 1996, "Ask: Heart")
  expect tab.has_text(css(".air-letter"), "Ruth, whom I love, is very ill.")
  send(tab, ["Assume: Heart"])
  expect struck_out(tab, :heart) == ["Nursing Ruth", "1998", "no longer so in 1999"]
  expect first_answer(tab) == [
    "warm",
    "You wrote: “I expect you fit the pots round Ruth’s appointments.”",
    "You are going by an earlier letter. It is out of date.",
  ]
}

test "once the marriage has mended, she doesn't say whether it's worse or better" {
  tab = draw_her_out(12, 1971, "Ask: Heart")
  expect tab.has_text(css(".air-letter"), "haven’t spoken since Easter")
  send(tab, ["Ask: Clay"])
  send(tab, ["Assume: Heart", "Assume: Clay"])
  expect struck_out(tab, :heart)
    == ["With Tom, but barely speaking", "1973", "no longer so in 1975"]
  expect first_answer(tab) == [
    "guarded",
    "You wrote: “I suppose you and Tom are where you were that Easter.”",
    "You are going by an earlier letter. It is out of date.",
  ]
}

test "once her illness is over, she doesn't sound as if she had wasted further" {
  tab = draw_her_out(21, 1981, "Ask: Looks")
  expect tab.has_text(css(".air-letter"), "They found a lump.")
  send(tab, ["Ask: Clay"])
  send(tab, ["Assume: Looks", "Assume: Clay"])
  expect struck_out(tab, :looks) == ["Thin, from the treatment", "1983", "no longer so in 1985"]
  expect first_answer(tab) == [
    "guarded",
    "You wrote: “I think of you on your treatment days.”",
    "That picture of me is out of date.",
  ]
}

test "while she longs for a child, she suggests neither the child nor the longing" {
  tab = open_draft(1966, seed: 5)
  send(tab, ["Ask: Glaze"])
  send(tab, ["Assume: Children", "Assume: Glaze"])
  expect struck_out(tab, :young) == ["No children, no hurry", "1959", "no longer so in 1967"]
  expect first_answer(tab) == [
    "guarded",
    "You wrote: “I take it your views on the young are those you sailed with.”",
    "That is out of date. You might look at the postmark.",
  ]
}
