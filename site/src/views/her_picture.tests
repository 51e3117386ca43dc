import test_tabs { BrowserTab, css }
import ../helpers { open_after, open_visit }
import ../parcels { asking, parcel }
import ../rules/diary { Piece, all_pieces }
import ../rules/facts { Tone }
import ../words/tidings { tiding }
import ./side_by_side { expect_whole_words }

with test_tabs

// Opens the visit, after letters that shared the news of this tone in each year up to `until`.
fn open_having_shared(tone: Tone, until: Int) -> BrowserTab {
  shared = all_pieces
    .filter(piece => piece.tone == tone and piece.year <= until)
    .map(piece => parcel([:share(piece.news())]))
  tab = open_after(shared + asking(:clay, until + 1, 1999))
  tab.click("Go and see her")
  tab
}

test "your real last news is there on every subject, though she never heard any" {
  tab = open_visit()
  expect tab.texts(css(".her-picture .believed")) == List.filled(10, Text("She never heard."))
  expect tab.count(css(".her-picture .learned")) == 0
    and tab.count(css(".her-picture .wrong")) == 10
  expect tab.texts(css(".her-picture .actual")) == [
    "1998: I dropped the last bowl you made here. I’ve kept the bits.",
    "1996: I found your thumbprint in a lump at the back of the old store.",
    "1997: My eyes are clouding, and every glaze looks like weak tea.",
    "1993: I’ve let the barn to two girls who weave, and there’s singing.",
    "1991: Arthur asks me, very politely, when his wife is coming.",
    "1993: Peter wants me to sell up and live in his annexe.",
    "1998: I’ve had my eyes done. Nobody told me that the world was so blue!",
    "1999: I’ve let the kiln go out. This is the last lid.",
    "1997: The walnut has fruited, over by Father’s bench. I sat there all day.",
    "1999: I’ve bought a ticket, Hess. I land on the second of January.",
  ]
}

test "she has the latest that you told her on each subject, and some of it is up to date" {
  tab = open_having_shared(:glad, 1999)
  years: List<Text> = [
    "1995", "1996", "1992", "1993", "1985", "1990", "1998", "1994", "1997", "1999",
  ]
  expect tab.texts(css(".her-picture .learned")) == years
  expect tab.texts(css(".her-picture .believed small")) == years.map(year => "{year}:")
  expect tab.texts(css(".her-picture .actual:not(.wrong) small"))
    == ["1996:", "1993:", "1998:", "1997:", "1999:"]
}

fn dated(piece: Piece) -> Text { "{piece.year}: {tiding(piece).text}" }

test "no word of any of your news is split or cut off, from 320 pixels up" {
  set_time_limit(240s)
  tone = each(Tone.all)
  pieces = all_pieces.filter(piece => piece.tone == tone)
  var seen = Set<Text>()
  for piece in reverse pieces {
    if seen.has(dated(piece)) { continue }
    tab = open_having_shared(tone, piece.year)
    for text in tab.texts(css(".her-picture .believed")) { seen.add(text) }

    // The table's two layouts begin at 320 and 769 pixels.
    for width in [320, 414, 768, 769, 1400] {
      tab.resize(width, 800)
      expect_whole_words(tab, ".her-picture")
    }

    tab.close()
  }

  for piece in pieces { expect seen.has(dated(piece)) }
}
