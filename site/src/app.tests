import test_tabs { css, open_tab, role }
import ./helpers { open_after, open_visit, parcel, send }

with test_tabs

test "the first screen leads to her first letter" {
  tab = open_tab("/")
  tab.click("Open her first letter")
  expect tab.texts(css(".postmark b")) == ["1959"] and tab.is_focused(css("#latest"))
  expect tab.is_visible("0 of 40 sent")
}

test "the marks along the top record how open each answer was" {
  tab = open_after(List.filled(3, parcel([:ask(:clay)])))
  expect tab.is_visible("3 of 40 sent")
  expect tab.count(css(".marks .was-warm")) == 1 and tab.count(css(".marks .was-guarded")) == 2
  expect tab.attribute(css(".was-warm"), "data-tip") == "1960: she was warm"
}

test "the guide opens and closes without touching the letter" {
  tab = open_after([])
  tab.click("Ask: Clay")
  tab.click("How it works")
  expect tab.is_visible(role(:dialog, "How it works"))
  tab.click("Back to the letters")
  expect tab.count(role(:dialog)) == 0 and tab.count(css(".written")) == 1
}

test "starting again asks first, and then leaves nothing behind" {
  tab = open_visit()
  tab.click("Start again")
  tab.click("Keep them")
  expect tab.is_visible("40 of 40 sent")

  tab.click("Start again")
  tab.click("Burn the letters")
  tab.click("Open her first letter")
  expect tab.is_visible("0 of 40 sent") and tab.texts(css("output")) == ["15 cm"]
  send(tab, ["Ask: Clay"])
  expect tab.is_visible("Devon, 1961")
}

test "a saved letter with too many questions isn't believed" {
  tab = open_after([parcel([:ask(:clay), :ask(:glaze), :assume(:bakery)])])
  saved = tab.stored(:local, "correspondence") else ""
  expect tab.is_visible("1 of 40 sent")
  tab.store(:local, "correspondence", saved.replace(`"assume":"bakery"`, `"ask":"house"`))
  tab.reload()
  expect tab.has_text(role(:alert), "they can’t be read")
  tab.click("Open her first letter")
  expect tab.is_visible("0 of 40 sent")
}

test "you can go on writing when the browser has no room to save" {
  tab = open_after([])
  tab.set_storage_full(true)
  send(tab, ["Ask: Clay"])
  send(tab, ["Ask: Clay"])
  expect tab.is_visible("2 of 40 sent")
}

test "pressing things at random breaks nothing" {
  set_time_limit(120s)
  open_after(List.filled(38, parcel([:ask(:clay)]))).run_random_steps(80)
}
