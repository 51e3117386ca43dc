// Games that were saved in January 2027, opened in the page. Each is written out as the browser
// kept it, and not encoded by today's types. If one of these fails, somebody's game has changed.
import test_tabs { BrowserTab, css, open_blank_tab }
import ./helpers {
  ask_about_clay, expect_legible_shelf, gilded_years, her_answers, send, shelf_years, tally,
}

with test_tabs

const first_lid = `{"width":150,"glaze":"honey","knob":"button"}`

fn sent(lines: Str, lid: Str = first_lid) -> Text {
  "\{\"letter\":\{\"lines\":[{lines}]},\"lid\":{lid}}"
}

fn about_her_clay(years: Size) -> List<Text> { List.filled(years, sent(`{"ask":"clay"}`)) }

fn open_save(
  seed: Int,
  parcels: [Text],
  draft: Str = "",
  has_arrived: Bool = false,
  more: List<Text> = [],
) -> BrowserTab {
  fields: List<Text> = [
    "\"seed\":{seed}",
    "\"sent\":[{parcels.join(",")}]",
    "\"letter\":\{\"lines\":[{draft}]}",
    "\"lid\":{first_lid}",
    "\"has_arrived\":{has_arrived}",
  ] + more
  tab = open_blank_tab()
  tab.store(:local, "correspondence", "\{{fields.join(",")}}")
  tab.visit("/")
  tab
}

test "in the life from seed 6, she tells you in 1975 that Tom is dead" {
  tab = open_save(6, about_her_clay(15) + [sent(`{"ask":"heart"}`)])
  expect tab.texts(css(".postmark b")) == ["1975"] and tab.texts(css(".mood b")) == ["guarded"]
  expect her_answers(tab)
    == ["Tom, my husband, is dead. He sat down by the woodpile and that was all."]
}

test "in the life from seed 15, she's sick for home at the visit" {
  tab = open_save(15, about_her_clay(40), has_arrived: true)
  expect tab.texts(css(".comparison .actual"))[9] == "Sick for home"
}

test "a save with each kind of line opens to the same picture, lids and half-written letter" {
  last = sent(
    `{"ask":"bowls"},{"assume":"honey"},{"share":{"topic":"heart","tone":"glad"}}`,
    lid: `{"width":95,"glaze":"cobalt","knob":"bird"}`,
  )
  tab = open_save(1, about_her_clay(3) + [last], draft: `{"ask":"house"}`)
  expect tab.texts(css(".mood b")) == ["warm"] and tab.is_visible("Your news struck a chord.")
  expect tab.texts(css(".fresh .summary")) == ["Walking out with Tom"]
  expect tab.texts(css(".since")) == ["still so in 1963", "still so in 1962", "still so in 1963"]
  expect tab.texts(css(".measure")) == ["Bowl size 16.5 cm in 1963"]
  expect tab.texts(css(".written span")) == ["Tell me where you’re living. I want to picture it."]
  tab.click("1963: a lid of 9.5 cm, far too small")
  expect tab.is_visible("I enclose a lid, 9.5 cm across, in cobalt.")
}

test "a game that was begun before she wrote postscripts goes on without them, and the next has them" {
  set_time_limit(120s)
  tab = open_save(1, about_her_clay(3))
  for year in 1963..=1999 {
    send(tab, [if year == 1976 { css(".offer-glad") } else { "Ask: Clay" }])
    expect tab.count(css(".postscript")) == 0
    if year == 1976 {
      expect tab.texts(css(".ink-cold")) == ["I had to put your good news down for a day or two."]
    }
  }

  tab.click("Go and see her")
  expect tab.texts(css("dd")).size == 4
  expect tab.texts(css(".her-picture .believed"))[1]
    == "1976: The drought has bared the old pit, and I’m digging like a child."
  expect tab.texts(css(".her-picture .learned")) == ["1976"]

  // Whatever her new life is, something in it has changed by 1966.
  tab.click("Start again")
  tab.click("Burn the letters")
  tab.click("Open her first letter")
  ask_about_clay(tab, 1960, 1965)
  tab.reload()
  asked = tab.count(css(".postscript"))
  send(tab, ["Ask: Clay"])
  expect asked + tab.count(css(".postscript")) == 1
}

test "a save with postscripts opens to the same page of your diary, and the same subject" {
  wedding = sent(`{"recall":{"year":1963,"tone":"glad"}}`)
  tab = open_save(1, about_her_clay(4) + [wedding] + about_her_clay(1), more: [
    `"has_postscripts":true`,
  ])
  expect tab.texts(css(".answers h3")) == ["Her question · Bowls"]
  expect tab.texts(css(".note-heart .summary")) == ["Walking out with Tom"]
  tab.click("1964: a lid of 15 cm, a little small")
  expect tab.has_text(css("dialog .line"), "1963: I married Arthur")
}

test "a game that was saved before lids were marked has its marks, clear of each other on a phone" {
  parcels = [60, 60, 60, 320, 60, 60].map(
    width => sent(`{"ask":"clay"}`, lid: first_lid.replace("150", "{width}"))
  )
  more: List<Text> = if each(true, false) { [`"has_postscripts":true`] } else { [] }
  tab = open_save(3, parcels, more: more)
  tab.resize(320, 568)
  expect shelf_years(tab) == ["’60−−", "’61−−", "’62−−", "’63++", "’64−−", "’65−−"]
  expect gilded_years(tab).is_empty() and tally(tab) == ["0 of 6 fit"]
  expect_legible_shelf(tab)
}
