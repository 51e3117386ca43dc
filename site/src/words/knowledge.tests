// She never writes as if she knew news that you didn't share. This reads each of her answers to
// your news for what it takes for granted, and looks for that in the lines that you sent. The lists
// are made by hand, so if you reword an answer, add whatever it leans on.
import ../parcels { parcel }
import ../rules/diary { Piece, all_pieces }
import ../rules/facts { Tone }
import ../rules/game { Exchange }
import ../rules/reply { Reply }
import ./prose { sheet_of }
import ./reader { meanings }
import ./tidings { tiding }

// Words of hers, and the words of yours that she'd have to have read first.
const leanings: List<(Text, Text)> = [
  ("in heaven", "new carrier, Arthur"),
  ("when he sleeps", "Arthur got lost"),
  ("thinks the world of him", "I married Arthur"),
  ("tell her about us", "has a daughter"),
  ("could wait", "we can wait"),
]

// No line of yours tells her how much Arthur talks, or warns her of a wedding or a funeral.
const never_told: List<Text> = ["speech he ever made", "drank your health", "at that hour"]

// She hadn't met these people by 1959, and nor had you been to these places.
const names: List<Text> = ["arthur", "peter", "london", "leeds", "venice"]

// Pronouns, and whom they could stand for in a line of yours. The Jubilee was the Queen's.
const pronouns: List<(List<Text>, List<Text>)> = [
  (["he", "him", "his"], ["arthur", "peter", "father", "man", "postman", "critic"]),
  (["she", "her", "hers"], ["mother", "daughter", "girl", "wife", "jubilee"]),
]

fn words_of(text: Str) -> List<Text> {
  var plain = text.lower_ascii()
  for mark in ["’", "“", "”", ".", ",", "!", "?"] { plain = plain.replace(mark, " ") }
  plain.words().list().map(word => Text(word))
}

// Whatever in her answer to this line she couldn't have got from it, or from the earlier ones.
fn unearned(answer: Str, line: Str, earlier: Str) -> List<Text> {
  (hers, yours) = (words_of(answer), words_of(line))
  leant_on = leanings.filter(it => answer.contains(it.0))
  var found = leant_on.filter(it => not earlier.contains(it.1)).map(it => it.0)
  found += never_told.filter(phrase => answer.contains(phrase))
  found += names.filter(name => hers.has(name) and not (yours + words_of(earlier)).has(name))

  // A pronoun is for someone in this year's line, unless she's harking back.
  for (forms, people) in pronouns {
    if leant_on.is_empty() and not people.any(person => yours.has(person)) {
      found += forms.filter(form => hers.has(form))
    }
  }

  found
}

expect unearned("Kiss Peter, and tell her so.", "I’m tired.", "") == ["peter", "her"]
expect unearned("Kiss Peter, and tell her so.", "Mother is here.", "We have Peter.").is_empty()

fn exchange_of(piece: Piece) -> Exchange {
  Exchange {
    parcel: parcel([:share(piece.news())]),
    score: 0,
    reply: Reply {
      year: piece.year,
      openness: :warm,
      remarks: [:reacts(:heard)],
      seat: none,
      rim: none,
    },
  }
}

// `shared` is the news in your other letters, including any that you wrote afterwards.
fn answer_to(piece: Piece, shared: [Piece]) -> Text {
  sheet_of(exchange_of(piece), shared.map(exchange_of)).passages[1].text
    else panic("she answers news unless she's closed")
}

// Each thing that she knows and shouldn't, if you share this piece among those others.
fn slips(piece: Piece, shared: [Piece]) -> List<Text> {
  earlier = shared.filter(it => it.year < piece.year).map(it => Text(tiding(it).text))
  unearned(answer_to(piece, shared), tiding(piece).text, earlier.join(" "))
    .map(words => "{piece.year}: {words}")
}

test "if you've shared nothing else, each answer needs only its own line" {
  expect all_pieces.flat_map(piece => slips(piece, [])) == []
}

test "no piece of news tells her what was in another" {
  for other in all_pieces {
    expect all_pieces.flat_map(piece => slips(piece, [other])) == []
  }
}

test "whatever you share over forty years, she goes by that alone" (choices: [Tone?; 40]) {
  shared = all_pieces.filter(piece => choices[piece.year - 1960] == piece.tone)
  expect shared.flat_map(piece => slips(piece, shared)) == []
}

test "she harks back just when it's earned, and gives nothing of her own life away" {
  var found = List<Text>()
  for piece in all_pieces {
    for other in all_pieces {
      answer = answer_to(piece, [other])
      if answer == answer_to(piece, []) { continue }
      expect meanings(answer).is_empty()
      found.push("{piece.year} {piece.tone.name}, after {other.year} {other.tone.name}: {answer}")
    }
  }

  expect found == [
    "1985 glad, after 1962 glad: All by water! He must have been in heaven.",
    "1990 sore, after 1989 sore: Leave the buckets. Sleep when he sleeps.",
    "1991 sore, after 1963 glad: Tell him she’s on her way, and thinks the world of him.",
    "1995 glad, after 1990 glad: Beginner’s luck. Don’t tell her about us.",
    "1997 glad, after 1975 glad: So Arthur was right. You could wait.",
  ]
}

const diary_pages: List<Piece> = all_pieces.filter(piece => piece.year < 1999)

fn belated_words(page: Piece) -> Text { tiding(page).belated else panic("each page has its words") }

test "each page of your diary has words of its own, which need nothing but that page" {
  var seen = Set.of(all_pieces.map(piece => Text(tiding(piece).retort)))
  for page in diary_pages {
    words = belated_words(page)
    expect not seen.has(words) and meanings(words).is_empty()
    expect unearned(words, tiding(page).text, "") == []
    seen.add(words)
  }
}

// By the time that a page comes she may know that Arthur or Mother is dead, or how a thing turned
// out. So she asks nothing, sends no word to anyone, and doesn't say how late it is.
const untimely: List<Text> = [
  "?", "hold on", "tell him", "tell her", "give him", "give her", "kiss ", "he is", "he’s",
  "he’ll", "who is", "never told", "last year", "years ago", "all this time", "so long",
]

test "her words for a page suit however late it comes" {
  for page in diary_pages {
    expect untimely.filter(phrase => belated_words(page).lower_ascii().contains(phrase)) == []
  }
}

// The page goes in answer to her postscript, in that year's letter.
fn exchange_recalling(page: Piece, year: Int) -> Exchange {
  sharing = exchange_of(page)
  Exchange { ..sharing, parcel: parcel([:recall(page)]), reply: Reply { ..sharing.reply, year } }
}

test "a page goes with its year and gets its own words, whenever it's sent and whatever she knows" {
  everything = all_pieces.map(exchange_of)
  for page in diary_pages {
    for year in [page.year + 1, 1999] {
      passage = sheet_of(exchange_recalling(page, year), everything).passages[1]
      expect passage.answering == "From my diary, {page.year}: {tiding(page).text}"
      expect passage.text == belated_words(page)
    }
  }
}

test "she harks back to a page of your diary, but only once she has had it" {
  for piece in all_pieces {
    allusion = tiding(piece).allusion else continue
    page = allusion.to
    for year in page.year + 1..=1999 {
      words = sheet_of(exchange_of(piece), [exchange_recalling(page, year)]).passages[1].text
      expect words == answer_to(piece, if year < piece.year { [page] } else { [] })
    }
  }
}

test "a page isn't taken for the news of the year that it's sent in" {
  // The walnut was planted in 1975, and that letter had only your wedding in it.
  (wedding, fruit) = (Piece { year: 1963, tone: :glad }, Piece { year: 1997, tone: :glad })
  expect sheet_of(exchange_of(fruit), [exchange_recalling(wedding, 1975)]).passages[1].text
    == answer_to(fruit, [])
}
