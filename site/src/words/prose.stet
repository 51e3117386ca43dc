// Turns the lines of your letter and the remarks of hers into sentences.
import ../rules/calendar { WritingYear, Year }
import ../rules/facts { Openness, Topic }
import ../rules/game { Exchange }
import ../rules/letter { Line }
import ../rules/lid { Glaze, Seat }
import ../rules/reply { Prompt, Remark, Reply }
import ./phrases { phrases, postscript_wordings }
import ./tidings { retort_to, tiding }
import ./wording { wording }

// Whether a passage tells you something, is touched by your news, holds something back, or is
// plain.
pub type Ink = news | touched | cold | plain

// A paragraph of hers, with the line of yours that it answers. `text` is none if she let that pass.
pub data Passage { answering: Text? = none, text: Text?, ink: Ink = :plain }

pub data Sheet { year: Year, openness: Openness, passages: List<Passage>, postscript: Text? = none }

// How she begins and ends is the surest sign of how she feels.
pub table greeting(openness: Openness) -> Str {
  :closed    => "Frances,"
  :guarded   => "Dear Frances,"
  :warm      => "Dear Frankie,"
  :confiding => "My dearest Frankie,"
}

pub table signature(openness: Openness) -> Str {
  :closed    => "H."
  :guarded   => "Yours, Hester"
  :warm      => "Love, Hess"
  :confiding => "All my love, always, Hess"
}

pub fn centimetres(millimetres: Int) -> Text {
  if millimetres % 10 == 0 {
    "{millimetres / 10} cm"
  } else {
    "{millimetres / 10}.{millimetres % 10} cm"
  }
}

pub fn glaze_name(glaze: Glaze) -> Text { glaze.name.replace("_", " ") }

pub fn line_text(line: Line, year: WritingYear) -> Text {
  match line {
    :ask(topic) => phrases(topic).question
    :assume(fact) => wording(fact).assumed
    :share(news) => tiding(news.piece_in(year)).text
    :recall(page) => "From my diary, {page.year}: {tiding(page).text}"
  }
}

// Her first letter tells you everything in the picture that you start with.
pub fn first_sheet() -> Sheet {
  paragraphs = [
    "Landed! I have a room over a bakery, all to myself: no man, no babies, and my plait intact.",
    "I’ve found a red clay like ours, and am making porridge bowls in the old honey glaze, 15 cm across. A pot is for using, so mind that your lids fit.",
    "I shall never forgive Father for leaving you the pottery and me the barrow. But I’ll be home in a year or two, and I shan’t change a bit.",
  ]
  Sheet {
    year: 1959,
    openness: :warm,
    passages: paragraphs.map(text => Passage { text: Text(text) }),
  }
}

// `exchanges` is the whole correspondence, since she may hark back to news that you shared before.
pub fn sheet_of(exchange: Exchange, exchanges: [Exchange]) -> Sheet {
  (reply, letter) = (exchange.reply, exchange.parcel.letter)
  var passages: List<Passage> = [Passage { text: lid_report(reply) }]
  for at, remark in reply.remarks {
    line = letter.lines.get(at)
    passages.push(Passage {
      answering: line.map(it => line_text(it, reply.year)),
      text: remark_text(remark, line, reply.year, exchanges),
      ink: ink_of(remark),
    })
  }

  postscript = exchange.postscript.map(topic => postscript_text(topic, reply.year))
  Sheet { year: reply.year, openness: reply.openness, passages, postscript }
}

// Her words go by the subject and the year alone, so they give nothing else away.
pub fn postscript_text(topic: Topic, year: Year) -> Text {
  in_turn(postscript_wordings(topic), year)
}

fn ink_of(remark: Remark) -> Ink {
  match remark {
    :tells(_, _) | :revives(_) => :news
    :denies(_) | :evades(_) | :reacts(:stung) | :ignores => :cold
    :reacts(:chimed | :answered) => :touched
    :confirms(_) | :reacts(_) => :plain
  }
}

// `line` is the one of yours that the remark answers, if any.
fn remark_text(remark: Remark, line: Line?, year: Year, exchanges: [Exchange]) -> Text? {
  match remark {
    :tells(fact, prompt) => "{lead_in(prompt, year)}{wording(fact).news}"
    :confirms(fact) if line == :assume(fact) => Text(wording(fact).still)
    :confirms(fact) => Text(phrases(fact.topic).unchanged)
    :revives(fact) => Text(wording(fact).again)
    :denies(fact) => Text(phrases(fact.topic).denial)
    :evades(topic) => Text(phrases(topic).evasion)
    :reacts(:stung) => in_turn(stings, year)
    :reacts(_) => match line {
      some(:share(news)) => Text(retort_to(news.piece_in(year), exchanges))
      some(:recall(page)) => Text(tiding(page).belated else panic("1999 can't come late"))
      else => panic("she only reacts to news")
    }
    :ignores => none
  }
}

fn lid_report(reply: Reply) -> Text {
  report = in_turn(if reply.seat is some(seat) { seat_reports(seat) } else { receipts }, reply.year)
  rim = reply.rim else return report
  "{report} This year’s bowl is {centimetres(rim)} across."
}

// Picks by the year, so that she doesn't use the same words two letters running.
fn in_turn(choices: [Text], year: Year) -> Text { choices[year % choices.size] }

fn lead_in(prompt: Prompt, year: Year) -> Text {
  match prompt {
    :asked | :guessed => ""
    :corrected => "{in_turn(corrections, year)} "
    :in_kind => "{in_turn(returns, year)} "
    :unasked => "{in_turn(confidences, year)} "
  }
}

const corrections: List<Text> = [
  "You’re behind the times.",
  "That was somebody I used to be.",
  "No, not any more.",
]

const returns: List<Text> = ["Your news makes me want to tell you mine.", "One for one, then."]

const confidences: List<Text> = [
  "You didn’t ask, but I want you to know.",
  "I’ve been saving this for you.",
  "One more thing, since it’s you.",
]

const stings: List<Text> = [
  "How nice for you. You couldn’t know how that reads here.",
  "I’m glad that one of us has had luck in that line.",
  "I had to put your good news down for a day or two.",
]

const receipts: List<Text> = [
  "The parcel came. We have had a good deal of rain.",
  "Your lid arrived unbroken. The weather is seasonable.",
  "Thank you for the lid. There is not much to report.",
]

table seat_reports(seat: Seat) -> List<Text> {
  :falls_in  => [
    "Your lid was far too small, and went to the bottom like a plug.",
    "The lid is much too small. I fished it out with tongs.",
    "Far too small! It lies in the bowl like an egg in a nest.",
  ]
  :rattles   => [
    "Your lid is a little small, and rattles when a lorry goes by.",
    "The lid’s a touch small. It lets the steam out, and one fly in.",
    "A little small, this lid. It sits down inside the rim and sulks.",
  ]
  :fits      => [
    "Your lid fits. It went on with that small click.",
    "The lid fits as if we’d been in the same room.",
    "It fits! I keep taking it off, to put it on again.",
  ]
  :overhangs => [
    "Your lid is a little big, and has eaves.",
    "The lid’s a touch big. It slides off if I shut the door.",
    "A little big, this lid, like a boy in his father’s cap.",
  ]
  :swamps    => [
    "Your lid is far too big. The thing looks like a mushroom.",
    "The lid is much too big. I lost the bowl under it.",
    "Far too big! I could shelter a hen beneath the brim.",
  ]
}
