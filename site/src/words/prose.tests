import ../parcels { parcel }
import ../rules/diary { Piece, all_pieces }
import ../rules/facts { Fact, Topic }
import ../rules/picture { Picture }
import ../rules/warmth { Landing }
import ./reader { Meaning, meanings }
import ./wording { plainly_again }

expect centimetres(150) == "15 cm"
expect centimetres(95) == "9.5 cm"

fn passages(lines: [Line], remarks: List<Remark>) -> List<Passage> {
  reply = Reply { year: 1962, openness: :warm, remarks, seat: :rattles, rim: 165 }
  sheet_of(Exchange { parcel: parcel(lines), score: 0, reply }, []).passages
}

test "she begins with the lid and the size of her bowl" {
  expect passages([], [])[0].text
    == "Your lid is a little small, and rattles when a lorry goes by. This year’s bowl is 16.5 cm across."
}

test "the same fact is confirmed differently for a question and for an assumption" {
  asked = passages([:ask(:father)], [:confirms(:unforgiven)])[1]
  expect asked.text == "About Father, I feel as I did."
  assumed = passages([:assume(:unforgiven)], [:confirms(:unforgiven)])[1]
  expect assumed.answering == "I know the barrow rankles, and I shan’t plead for Father."
    and assumed.text == "Good. Don’t."
}

test "what she adds of her own answers no line of yours" {
  news = Piece { year: 1962, tone: :glad }.news()
  told = passages([:share(news)], [:reacts(:chimed), :tells(:alone, :in_kind)])
  expect told[1].text == "A man who breaks nothing! Hold on to him."
  expect told[2].answering is none and told[2].ink == :news
}

test "a line that she lets pass is kept, with no answer" {
  expect passages([:assume(:single)], [:ignores])[1].text is none
}

// She picks among two or three ways of putting a thing, so six years running have them all.
const six_years: List<Year> = [1960, 1961, 1962, 1963, 1964, 1965]

fn sheet_in(year: Year, lines: [Line], remarks: List<Remark>, seat: Seat? = none) -> Sheet {
  reply = Reply { year, openness: :warm, remarks, seat, rim: none }
  sheet_of(Exchange { parcel: parcel(lines), score: 0, reply }, [])
}

// What a reader makes of her answer to one line.
fn read_back(line: Line, remark: Remark, year: Year = 1960) -> List<Meaning> {
  meanings(sheet_in(year, [line], [remark]).passages[1].text else "")
}

test "her words for a fact give that fact, as new, still so or so again, and nothing else" {
  fact = each(Fact.all)
  (ask, assume) = (Line.ask(fact.topic), Line.assume(fact))
  expect read_back(ask, :tells(fact, :asked)) == [:news(fact)]
  expect read_back(assume, :tells(fact, :guessed)) == [:news(fact)]
  expect read_back(assume, :confirms(fact)) == [:still(fact)]
  expect read_back(ask, :confirms(fact)) == [:unchanged(fact.topic)]
  expect read_back(assume, :denies(fact)) == [:denial(fact.topic)]
  expect read_back(ask, :evades(fact.topic)) == [:evasion(fact.topic)]
  if wording(fact).again != plainly_again {
    expect read_back(ask, :revives(fact)) == [:again(fact)]
    expect read_back(assume, :revives(fact)) == [:again(fact)]
  }
}

test "she gives her real reason for telling you something that you didn't ask" {
  (prompt, year) = (each(Prompt.corrected, Prompt.in_kind, Prompt.unasked), each(six_years))
  expect read_back(:assume(:bakery), :tells(:villa, prompt), year: year)
    == [:news(:villa), :lead_in(prompt)]
}

test "her words for a lid say how it sat, and her thanks for one say nothing" {
  (seat, year) = (each(Seat.all), each(six_years))
  expect meanings(sheet_in(year, [], [], seat: seat).passages[0].text else "") == [:lid(seat)]
  expect meanings(sheet_in(year, [], []).passages[0].text else "").is_empty()
}

test "her answer to your news gives nothing away, except that it hurt" {
  for piece in all_pieces {
    (line, year) = (Line.share(piece.news()), piece.year)
    expect read_back(line, :reacts(:stung), year: year) == [:hurt]
    for landing in [Landing.answered, :chimed, :heard] {
      expect read_back(line, :reacts(landing), year: year).is_empty()
      passage = sheet_in(year, [line], [:reacts(landing)]).passages[1]
      expect passage.answering == tiding(piece).text and passage.text == tiding(piece).retort
      expect (passage.ink == :touched) == (landing != :heard)
    }
  }
}

test "a size in centimetres reads back as the same millimetres" {
  for millimetres in 60..=320 {
    number = centimetres(millimetres).strip_suffix(" cm")?.to_float() else panic("it's no size")
    expect (number * 10.0).round() == F64(millimetres)
  }
}

test "her first letter tells you all that you start with" {
  text = first_sheet().passages.filter_map(passage => passage.text).join(" ")
  told: List<(Fact, Text)> = [
    (:porridge_bowls, "making porridge bowls"),
    (:red_clay, "found a red clay"),
    (:honey, "in the old honey glaze"),
    (:bakery, "a room over a bakery"),
    (:single, "no man"),
    (:childless, "no babies"),
    (:plait, "my plait intact"),
    (:for_use, "A pot is for using"),
    (:unforgiven, "never forgive Father"),
    (:back_soon, "home in a year or two"),
  ]
  start = Picture.at_parting()
  expect told.map(((fact, _)) => fact) == Topic.all.map(topic => start.note(topic).fact)
  for (_, words) in told { expect text.contains(words) }
  expect text.contains(" {centimetres(start.measure.rim)} across")
}

test "how she begins and ends follows how open she is" {
  expect Openness.all.map(level => "{greeting(level)} {signature(level)}") == [
    "Frances, H.",
    "Dear Frances, Yours, Hester",
    "Dear Frankie, Love, Hess",
    "My dearest Frankie, All my love, always, Hess",
  ]
}

test "asking again two years on, or four, she finds other words" {
  topic = each(Topic.all)
  for year in 1960..=1994 {
    expect Set.of([year, year + 2, year + 4].map(it => postscript_text(topic, Year(it)))).size == 3
  }
}
