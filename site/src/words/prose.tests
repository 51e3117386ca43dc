import ../rules/game { Parcel }
import ../rules/lid { Lid }
import ./tidings { news_of }

expect centimetres(150) == "15 cm"
expect centimetres(95) == "9.5 cm"

fn passages(lines: [Line], remarks: List<Remark>) -> List<Passage> {
  parcel = Parcel { letter: Letter.of(lines), lid: Lid {} }
  reply = Reply { year: 1962, openness: :warm, remarks, seat: :rattles, rim: 165 }
  sheet_of(Exchange { parcel, fit: 0, reply }).passages
}

test "she begins with the lid and the size of her bowl" {
  expect passages([], [])[0].text
    == "Your lid is a little small, and rattles when a lorry goes by. This year’s bowl is 16.5 cm across."
}

test "the same fact is confirmed differently for a question and for an assumption" {
  asked = passages([:ask(:father)], [:confirms(:unforgiven)])[1]
  expect asked.text == "About Father, I feel as I did."
  assumed = passages([:assume(:unforgiven)], [:confirms(:unforgiven)])[1]
  expect assumed.answering == "I shan’t ask you to forgive Father."
    and assumed.text == "Good. Don’t."
}

test "what she adds of her own answers no line of yours" {
  news = news_of(1962, :glad)
  told = passages([:share(news)], [:reacts(news, :chimed), :tells(:alone, :in_kind)])
  expect told[1].text == "A man who breaks nothing! Hold on to him."
  expect told[2].answering is none and told[2].ink == :news
}

test "a line that she lets pass is kept, with no answer" {
  expect passages([:assume(:single)], [:ignores])[1].text is none
}
