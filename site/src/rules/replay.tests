// A saved game replays, in every later version, to the same life and to letters that mean the same.
// The fingerprints here were taken of the rules as they stood in January 2027, and her wording is
// no part of them. If one changes, your edit has rewritten somebody's game. So undo the edit, and
// don't take the fingerprint again. If you've only renamed a case, give it its old name here.
import codec
import json
import random { Rng }
import sha256
import ./diary { Piece }
import ./drift { life_story }
import ./facts { Openness, Tone, Topic }
import ./game { Exchange, Game, Parcel }
import ./letter { Letter, Line }
import ./lid { Glaze, Knob, Lid, Seat }
import ./life { Life, Width }
import ./picture { Picture }
import ./progress { Progress }
import ./reply { Remark }

fn fingerprint(lines: [Text]) -> Text { codec.hex(sha256.sha256(lines.join("\n"))[..8]) }

fn life_text(life: Life) -> Text {
  "{Topic.all.map(topic => Text(life.about(topic).name)).join(" ")} {life.rim}"
}

// Fingerprints her forty years in the 200 lives from this seed on.
fn lives_from(first: Int) -> Text {
  fingerprint(List.filled_by(200, at => life_story(first + at)).flat_map(it => it.map(life_text)))
}

// The page draws a seed below a thousand million.
test lives_from {
  1           => "b480e170b469e1df"
  1_000       => "e8534d172b50db56"
  100_000     => "b9b8c9d18163b67c"
  10_000_000  => "eb892647ef9de006"
  200_000_000 => "d5de3bd4b58252e1"
  400_000_000 => "11ec2c64a83fe68b"
  600_000_000 => "c6b7b489d88bb1cd"
  800_000_000 => "10b5e2df39dfa376"
  900_000_000 => "5e7679d61f5e8645"
  999_999_800 => "7925a253c802dff2"
}

// Mostly you assume what you've lately heard, so that she opens, but sometimes anything at all.
// This only draws by `below` and `shuffle`, which Stet keeps the same from one release to the next.
fn some_parcel(game: Game, edit rng: Rng) -> Parcel {
  year = game.latest_year() + 1
  var notes = Topic.all.map(topic => game.picture.note(topic))
  rng.shuffle(edit notes)
  lately = notes.sorted_by(note => -note.heard)
  var lines = List<Line>()
  for at in 0..=min(2, rng.below(6)) {
    lines.push(match rng.below(12) {
      0 => :assume(notes[at].fact)
      1..=4 => :assume(lately[at].fact)
      5..=9 => :ask(notes[at].fact.topic)
      10 => :share(Piece { year, tone: :glad }.news())
      else => :share(Piece { year, tone: :sore }.news())
    })
  }

  lid = Lid {
    width: Width((game.picture.measure.rim + 5 * (rng.below(13) - 6)).clamp(60, 320)),
    glaze: Glaze(game.picture.note(:glaze).fact),
    knob: Knob.all[rng.below(4)],
  }

  Parcel { letter: Letter.of(lines), lid }
}

// If she has asked, two letters in three try for an answer in place of their last line.
fn some_answer(game: Game, take parcel: Parcel, edit rng: Rng) -> Parcel {
  if game.pending_postscript() is none or rng.below(3) == 0 { return parcel }
  piece = game.answer_on_offer(Tone.all[rng.below(2)]) else return parcel
  line = Line.telling(piece, game.latest_year() + 1)
  lines = parcel.letter.lines
  Parcel { ..parcel, letter: Letter.of(lines[..lines.size - 1] + [line]) }
}

fn played(seed: Int, has_postscripts: Bool) -> Game {
  var game = Game(seed, has_postscripts: has_postscripts), rng = random.stream(seed, 1)
  while not game.is_over() {
    parcel = some_parcel(game, edit rng)
    game.send(some_answer(game, parcel, edit rng))
  }

  game
}

fn remark_text(remark: Remark, line: Line?) -> Text {
  match remark {
    :tells(fact, prompt) => "tells {fact.name} {prompt.name}"
    :confirms(fact) => "confirms {fact.name}"
    :revives(fact) => "revives {fact.name}"
    :denies(fact) => "denies {fact.name}"
    :evades(topic) => "evades {topic.name}"
    :reacts(landing) => {
      news = line?.news() else panic("she only reacts to news")
      "reacts {news.topic.name} {news.tone.name} {landing.name}"
    }
    :ignores => "ignores"
  }
}

fn exchange_text(exchange: Exchange) -> Text {
  (reply, lid) = (exchange.reply, exchange.parcel.lid)
  (remarks, lines) = (reply.remarks, exchange.parcel.letter.lines)
  [
    "{reply.year} {lid.width} {lid.glaze.name} {lid.knob.name}",
    "{exchange.score} {reply.openness.name}",
    reply.seat.map(seat => Text(seat.name)) else "",
    reply.rim.map(rim => "{rim}") else "",
    List.filled_by(remarks.size, at => remark_text(remarks[at], lines.get(at))).join(", "),
  ].join("; ")
}

fn picture_text(picture: Picture) -> Text {
  notes = Topic.all
    .map(topic => picture.note(topic))
    .map(note => "{note.fact.name} {note.learned} {note.heard} {note.denied else 0}")
  "{notes.join(", ")}; {picture.measure.rim} {picture.measure.learned}"
}

// Plays a game and saves it. Then this gives each letter of the replay, and the picture after it.
fn transcript(seed: Int, has_postscripts: Bool = false) -> List<Text> {
  sent = played(seed, has_postscripts).exchanges.map(it => it.parcel)
  save = json.encode(Progress { seed, has_postscripts, sent })
  saved = json.try_decode<Progress>(save) else panic("a save can be read")
  var picture = Picture.at_parting(), lines = List<Text>()
  game = Game.replay(seed, saved.sent, has_postscripts: saved.has_postscripts)
  for exchange in game.exchanges {
    picture = picture.after(exchange.reply)
    lines.push("{exchange_text(exchange)}; {picture_text(picture)}")
    if exchange.postscript is some(topic) { lines.push("postscript {topic.name}") }
    for line in exchange.parcel.letter.lines {
      if line is :recall(page) { lines.push("diary {page.year} {page.tone.name}") }
    }
  }

  expect picture == game.picture
  lines
}

// Fingerprints the 50 games from this seed on, as begun before she wrote postscripts.
fn games_from(first: Int) -> Text {
  fingerprint(List.filled_by(50, at => first + at).flat_map(seed => transcript(seed)))
}

test games_from {
  1           => "73f3478876ec9c00"
  1_000       => "cdde204e8f6a3b87"
  500_000_000 => "37df7a76b38f332f"
  999_999_950 => "babb5d32c330e70a"
}

// Otherwise the fingerprints would show little.
test "the first fifty of those games have each kind of answer" {
  text = List.filled_by(50, at => 1 + at).flat_map(seed => transcript(seed)).join("\n")
  for level in Openness.all { expect text.contains(" {level.name};") }
  for seat in Seat.all { expect text.contains("; {seat.name};") }
  for kind in ["asked", "corrected", "in_kind", "unasked", "confirms", "revives", "denies"] {
    expect text.contains(" {kind}")
  }

  for kind in ["evades", "chimed", "heard", "stung", "ignores"] { expect text.contains(" {kind}") }
}

fn with_postscripts_from(first: Int) -> List<Text> {
  List.filled_by(50, at => first + at).flat_map(seed => transcript(seed, has_postscripts: true))
}

fn games_with_postscripts_from(first: Int) -> Text { fingerprint(with_postscripts_from(first)) }

test games_with_postscripts_from {
  1           => "4ed8b360656f023b"
  999_999_950 => "41e11fc068f45b62"
}

test "the first fifty games with postscripts have one on each subject, and each kind of answer" {
  text = with_postscripts_from(1).join("\n")
  for topic in Topic.all { expect text.contains("postscript {topic.name}") }
  for kind in ["diary 19", "glad answered", "sore answered", "glad heard"] {
    expect text.contains(kind)
  }
}
