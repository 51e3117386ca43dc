import test_tabs { BrowserTab, css, open_tab }
import ../helpers { open_after, open_draft, send }
import ../parcels { asking, parcel }
import ../rules/game { Parcel }

with test_tabs

// Three letters that fit her well, written before anything has changed.
fn good_start() -> List<Parcel> {
  [
    parcel([:assume(:honey), :assume(:bakery)]),
    parcel([:assume(:red_clay), :assume(:single)]),
    parcel([:assume(:plait), :assume(:for_use)]),
  ]
}

test "every fact begins dated 1959" {
  tab = open_after([])
  expect tab.texts(css(".note .year")) == List.filled(10, Text("1959"))
  expect tab.texts(css(".note-house .summary")) == ["A room over a bakery"]
  expect tab.texts(css(".sore")).size == 1 and tab.is_visible(css(".note-father .sore"))
}

test "a letter has room for three lines, and only two questions" {
  tab = open_after([])
  tab.click("Ask: Bowls")
  tab.click("Ask: Heart")
  expect tab.is_disabled("Ask: Clay") and not tab.is_disabled("Assume: Clay")
  tab.click("Assume: Home")
  expect tab.is_disabled("Assume: Clay") and tab.is_disabled(css(".offer-glad"))
  expect tab.texts(css(".written span")) == [
    "What bowls are you making, and how wide?",
    "And your heart, Hess? Who has it?",
    "I hope it’s snug over the bakery.",
  ]

  tab.click("Strike out: And your heart, Hess? Who has it?")
  tab.click(css(".offer-sore"))
  expect tab.texts(css(".written span"))[2]
    == "I still lay Father’s place at table, and then feel a fool."
}

fn hint(tab: BrowserTab) -> Text { tab.texts(css(".draft .blank")).join("") }

test "the draft's hint follows the room that's left, and the empty shelf says what it's for" {
  tab = open_draft(1960)
  expect hint(tab) == "Ask or assume something from your picture."
  expect tab.texts(css(".lid-shelf")) == ["None yet. Each will stand here, to scale."]
  tab.click("Ask: Clay")
  expect hint(tab) == "Room for 2 more lines."
  tab.click("Assume: Home")
  expect hint(tab) == "Room for 1 more line."
  tab.click("Strike out: I hope it’s snug over the bakery.")
  tab.click("Ask: Glaze")
  expect hint(tab) == "No room for another question. Assume or share."
  tab.click("Assume: Home")
  expect hint(tab) == ""
}

test "her answer dates the facts that it gives, and leaves the rest as they were" {
  tab = open_after(good_start())
  send(tab, ["Ask: Heart", "Ask: Bowls", "Assume: Glaze"])
  expect tab.texts(css(".greeting")) == ["My dearest Frankie,"]
  expect tab.texts(css(".postmark b")) == ["1963"] and tab.is_visible("Devon, 1964")
  expect tab.texts(css(".note .year"))
    == ["1959", "1959", "1959", "1959", "1963", "1959", "1959", "1959", "1959", "1963"]
  expect tab.texts(css(".fresh .summary")) == ["Walking out with Tom", "Sick for home"]
  expect tab.texts(css(".note-bowls .since")) == ["still so in 1963"]
  expect tab.texts(css(".measure")) == ["Bowl size 16.5 cm in 1963"]

  // She has cut her hair too, but she hasn't said so.
  expect tab.texts(css(".note-looks .summary")) == ["A long dark plait"]
}

test "writing to who she used to be makes her guarded, and then closed" {
  tab = open_after(asking(:clay, 1960, 1962) + [parcel([:assume(:red_clay)])])
  send(tab, ["Assume: Home", "Ask: Heart"])
  expect tab.texts(css(".mood b")) == ["guarded"]
  expect tab.texts(css(".ink-cold")) == [
    "I don’t live there. Your parcel was sent on.",
    "I don’t think that’s a thing for a letter.",
  ]
  expect tab.texts(css(".note-house s")) == ["A room over a bakery"]
  expect tab.texts(css(".note-house .since")) == ["no longer so in 1964"]

  send(tab, ["Assume: Looks"])
  expect tab.texts(css(".greeting")) == ["Frances,"] and tab.texts(css(".signature")) == ["H."]
  expect tab.is_visible("She says nothing about this.")
  expect tab.count(css(".note-looks s")) == 0
}

test "a blank letter can't be posted, so a double click costs no year" {
  tab = open_after([])
  expect tab.is_disabled("Post the parcel")
  tab.click("Ask: Clay")
  tab.double_click("Post the parcel")
  expect tab.is_visible("Devon, 1961")
}

test "posting moves the focus to her answer" {
  tab = open_after([])
  send(tab, ["Ask: Clay"])
  expect tab.is_focused(css("#latest"))
}

test "a half-written letter survives a reload, and is the same in a second tab" {
  tab = open_after(good_start())
  tab.click("Ask: Clay")
  tab.reload()
  expect tab.texts(css(".written span")) == ["What clay have you got under your nails?"]
  other = open_tab("/")
  other.click("Post the parcel")
  expect tab.is_visible("Devon, 1964") and tab.is_disabled("Post the parcel")
}

test "news that chimes is marked, and news that hurts is answered coldly" {
  tab = open_after(good_start())
  send(tab, [css(".offer-glad")])
  expect tab.is_visible("Your news struck a chord.")
  expect tab.texts(css(".fresh .summary")) == ["Walking out with Tom"]

  // In 1964 your good news is of a sale, and she has come to think that pots are only a living.
  send(tab, [css(".offer-glad")])
  expect tab.texts(css(".ink-cold")) == ["I had to put your good news down for a day or two."]
  expect not tab.is_visible("Your news struck a chord.")
}

test "an assumption is marked as a repeat for the next two letters only" {
  tab = open_after(good_start())
  expect tab.count(css(".repeat")) == 4 and tab.count(css(".note-clay .repeat")) == 1
  expect tab.count(css(".note-glaze .repeat")) == 0
}

test "a repeat's tooltip says that it will count for less, for those two letters" {
  tab = open_draft(1960)
  send(tab, ["Assume: Glaze"])
  for _ in 1961..=1962 {
    expect tab.attribute("Assume: Glaze", "data-tip")
      == "You said this lately, so it will count for less."
    send(tab, ["Ask: Clay"])
  }

  expect tab.is_visible("Devon, 1963") and tab.attribute("Assume: Glaze", "data-tip") is none
}
