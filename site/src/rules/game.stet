// A whole correspondence. Her life is private to this file until the visit, so nothing that draws
// the page can give it away.
import ./answer { Writer }
import ./calendar { WritingYear, Year, last_year, letter_count, parting_year }
import ./diary { Piece }
import ./drift { life_story }
import ./facts { Fact, Openness, Tone, Topic, first_fact }
import ./letter { Letter }
import ./lid { Lid, Seat }
import ./life { Life }
import ./owed { adds_what_is_due, dates_a_revival_afresh, draws_out, is_in_character }
import ./picture { Measure, Note, Picture }
import ./postscript as question { is_on_her_mind, on_her_mind }
import ./reply { Reply }
import ./warmth { Score, letter_score, memory, openness }

pub data Parcel { letter: Letter, lid: Lid }

// One year's post: what you sent, what the letter was worth, and what came back. `postscript`
// is the subject that she asked you about. It's no part of `reply`, so your picture never sees it.
// The page calls it her question, but in the code a question is always yours.
pub data Exchange { parcel: Parcel, score: Score, reply: Reply, postscript: Topic? = none }

// She has read every line that you sent, whatever she made of it.
pub fn Exchange.tells(self, piece: Piece) -> Bool { @parcel.letter.tells(piece, @reply.year) }

// How your lid sat, as far as her answer lets you know. She doesn't say while she's closed, but if
// she gives the bowl's size you can work it out.
pub fn Exchange.known_seat(self) -> Seat? {
  claim (result is none) == (@reply.seat is none and @reply.rim is none)

  if @reply.rim is some(rim) { @parcel.lid.seat_on(rim) } else { @reply.seat }
}

// `has_postscripts` is false for a game that was begun before she wrote postscripts.
pub type Game {
  story: List<Life>,
  pub readonly has_postscripts: Bool,
  pub readonly exchanges: List<Exchange>,
  pub readonly picture: Picture,
}
  claim @story.size == letter_count + 1 and @exchanges.size <= letter_count
  claim @story[0] == Life.at_parting()
  claim every at, exchange in @exchanges { exchange.reply.year == parting_year + 1 + at }
  claim every topic: Topic { came_by_post(@picture.note(topic), @exchanges) }
  claim every topic: Topic { was_last_stated_when_heard(@picture.note(topic), @exchanges) }
  // A fact may be out of date, but it was true in the years that it shows, and in all between.
  claim every topic: Topic { was_true(@picture.note(topic), @story) }
  claim @picture.measure.rim == @story[@picture.measure.learned - parting_year].rim
  claim was_measured(@picture.measure, @exchanges)
  claim every topic: Topic {
    was_rightly_struck_out(@picture.note(topic), @exchanges, @story)
  }
  // This holds of every letter that you can read again, however it came to be here.
  claim every at, exchange in @exchanges {
    Parcel { letter, lid } = exchange.parcel
    is_in_character(exchange.reply, letter, lid, @story[at + 1], postscript_before(@exchanges, at))
  }
  claim every at, exchange in @exchanges {
    exchange.postscript is none or (@has_postscripts and is_time_to_ask(@exchanges, at))
  }

// Her postscript to the letter before the one at this position. Her first, in 1959, has none.
spec fn postscript_before(exchanges: [Exchange], at: Int) -> Topic? {
  if at > 0 { exchanges[at - 1].postscript } else { none }
}

spec fn is_time_to_ask(exchanges: [Exchange], at: Int) -> Bool {
  reply = exchanges[at].reply
  reply.year != 1999 and reply.openness != :closed and postscript_before(exchanges, at) is none
}

spec fn came_by_post(note: Note, exchanges: [Exchange]) -> Bool {
  at = note.learned - parting_year - 1
  if at < 0 { return note.fact == first_fact(note.fact.topic) }
  at < exchanges.size and exchanges[at].reply.states(note.fact)
}

spec fn was_last_stated_when_heard(note: Note, exchanges: [Exchange]) -> Bool {
  at = note.heard - parting_year - 1
  at < exchanges.size
    and (at < 0 or exchanges[at].reply.states(note.fact))
    and every later in at + 1..exchanges.size { not exchanges[later].reply.states(note.fact) }
}

spec fn was_true(note: Note, story: [Life]) -> Bool {
  note.learned <= note.heard
    and every year in note.learned..=note.heard { story[year - parting_year].has(note.fact) }
}

// The size is from the last letter that gave one, or else from the parting.
spec fn was_measured(measure: Measure, exchanges: [Exchange]) -> Bool {
  at = measure.learned - parting_year - 1
  at < exchanges.size
    and (at < 0 or exchanges[at].reply.rim == measure.rim)
    and every later in at + 1..exchanges.size { exchanges[later].reply.rim is none }
}

// "No longer so" has a year in which she denied the fact, and it was untrue.
spec fn was_rightly_struck_out(note: Note, exchanges: [Exchange], story: [Life]) -> Bool {
  year = note.denied else return true
  at = year - parting_year - 1
  note.heard < year
    and at < exchanges.size
    and exchanges[at].reply.remarks.has(:denies(note.fact))
    and not story[at + 1].has(note.fact)
}

pub fn Game.new(seed: Int, has_postscripts: Bool = true) -> Game {
  claim result.story == life_story(seed) and result.has_postscripts == has_postscripts
  claim result.exchanges.is_empty() and result.picture == Picture.at_parting()

  Game { story: life_story(seed), has_postscripts, exchanges: [], picture: Picture.at_parting() }
}

// The game is saved as its seed and the parcels that you've sent. Any after the fortieth do
// nothing.
pub fn Game.replay(seed: Int, parcels: [Parcel], has_postscripts: Bool = true) -> Game {
  claim never panics
  claim result.story == life_story(seed) and result.has_postscripts == has_postscripts
  claim result.exchanges.size == min(parcels.size, letter_count)
  claim every at, exchange in result.exchanges { exchange.parcel == parcels[at] }

  var game = Game(seed, has_postscripts: has_postscripts)
  for parcel in parcels[..min(parcels.size, letter_count)] { game.send(parcel) }
  game
}

pub fn Game.is_over(self) -> Bool {
  claim result == (@exchanges.size >= 40)

  @exchanges.size == letter_count
}

// The year of her latest letter.
pub fn Game.latest_year(self) -> Year { parting_year + @exchanges.size }

pub fn Game.lids_known_to_fit(self) -> Int {
  claim result == @exchanges.count(it => it.known_seat() == :fits)

  @exchanges.count(exchange => exchange.known_seat() == :fits)
}

// What the desk may say of a lid, held to her real bowl of that year and to README.md's numbers.
pub proof fn knows_how_a_lid_sat(game: Game, at: Size) {
  require at < game.exchanges.size

  spec exchange = game.exchanges[at]
  spec gap = exchange.parcel.lid.width - game.story[exchange.reply.year - 1959].rim
  claim match exchange.known_seat() {
    some(:falls_in) => gap < -20
    some(:rattles) => -20 <= gap < -5
    some(:fits) => -5 <= gap <= 5
    some(:overhangs) => 5 < gap <= 20
    some(:swamps) => 20 < gap
    none =>
      exchange.reply.openness == :closed and not exchange.parcel.letter.lines.has(:ask(:bowls))
  }

  // It gives away nothing that she kept to herself.
  claim if exchange.reply.openness == :closed and exchange.reply.rim is none {
    exchange.known_seat() is none
  }
}

// What her latest letter asked about, which only your next can answer.
pub fn Game.pending_postscript(self) -> Topic? {
  claim result == postscript_before(@exchanges, @exchanges.size)

  (try @exchanges.last()).postscript
}

// The good or the bad news that you could answer her postscript with. It's your latest on the
// subject that you haven't told her, up to and including the year of your next letter.
pub fn Game.answer_on_offer(self, tone: Tone) -> Piece? {
  claim never panics
  claim if result is some(piece) { piece.tone == tone and @could_answer_with(piece) }
  claim every other: Piece {
    if other.tone == tone and @could_answer_with(other) {
      result is some(piece) and other.year <= piece.year
    }
  }

  topic = try @pending_postscript()
  for year in reverse parting_year + 1..=@latest_year() + 1 {
    piece = Piece { year: WritingYear(year), tone }
    if piece.topic() == topic and not @exchanges.any(it => it.tells(piece)) { return piece }
  }

  none
}

spec fn Game.could_answer_with(self, piece: Piece) -> Bool {
  postscript_before(@exchanges, @exchanges.size) == piece.topic()
    and piece.year <= 1960 + @exchanges.size
    and every exchange in @exchanges { not exchange.tells(piece) }
}

// Your letters that she'll still have in mind when she reads the next.
pub fn Game.remembered(self) -> List<Letter> {
  // They're the last two, or as many as there are.
  claim result.size == min(2, @exchanges.size)
  claim every at, letter in result {
    letter == @exchanges[@exchanges.size - result.size + at].parcel.letter
  }

  @exchanges[max(0, @exchanges.size - (memory - 1))..].map(exchange => exchange.parcel.letter)
}

// Posts a parcel and takes in her answer.
pub fn Game.send(edit self, parcel: Parcel) {
  proved require not @is_over()
  spec sent = old @exchanges.size
  spec woman = (old @story)[sent + 1]
  spec asked = old @pending_postscript()
  claim never panics

  // One exchange is added, and your picture takes in her reply. Nothing else changes.
  claim @story == old @story and @has_postscripts == old @has_postscripts
  claim @exchanges.size == sent + 1 and @exchanges[..sent] == old @exchanges
  claim @exchanges[sent].parcel == parcel
  claim @picture == (old @picture).after(@exchanges[sent].reply)

  // Your letter is scored, and that says how open she is.
  claim @exchanges[sent].score == letter_score(parcel.letter, woman, old @remembered(), asked)
  claim @exchanges[sent].reply.openness == openness(@exchanges.map(exchange => exchange.score))

  // She writes what she owes, going by what her letters have really told you.
  claim is_in_character(@exchanges[sent].reply, parcel.letter, parcel.lid, woman, asked)
  claim adds_what_is_due(@exchanges[sent].reply, parcel.letter, woman, old @picture)
  claim is_true_to_her_letters(@exchanges[sent].reply, old self)
  claim relearns_what_came_back(@exchanges[sent], old self, @picture)

  // Whenever she may ask, she asks about what's on her mind.
  claim if @has_postscripts and is_time_to_ask(@exchanges, sent) {
    is_on_her_mind(@exchanges[sent].postscript, @story[..sent + 2], @picture)
  }

  life = @story[@exchanges.size + 1]
  score = letter_score(parcel.letter, life, @remembered(), @pending_postscript())
  var scores = @exchanges.map(exchange => exchange.score)
  scores.push(score)
  writer = Writer {
    year: @latest_year() + 1,
    life,
    past: @story[..@exchanges.size + 1],
    openness: openness(scores),
    told: @picture,
    pending_postscript: @pending_postscript(),
  }

  reply = writer.answer(parcel.letter, parcel.lid)
  proof dates_a_revival_afresh(@picture, reply, life, parcel.lid, writer.past)
  may_ask = @has_postscripts
    and reply.year < last_year
    and reply.openness != :closed
    and @pending_postscript() is none
  @picture = @picture.after(reply)
  postscript = if may_ask { on_her_mind(@story[..@exchanges.size + 2], @picture) } else { none }
  @exchanges.push(Exchange { parcel, score, reply, postscript })
}

// She says that something has stayed the same only if it has, and has come back only if it left.
spec fn is_true_to_her_letters(reply: Reply, before: Game) -> Bool {
  every remark in reply.remarks {
    match remark {
      :confirms(fact) => has_held_since_told(fact, before.exchanges, before.story)
      :revives(fact) => before.picture.note(fact.topic).fact == fact
        and not has_held_since_told(fact, before.exchanges, before.story)
      else => true
    }
  }
}

// If she answers you about a fact that has come back, she says that it has, and you learn it
// afresh.
spec fn relearns_what_came_back(exchange: Exchange, before: Game, after: Picture) -> Bool {
  reply = exchange.reply
  every topic: Topic {
    fact = before.picture.note(topic).fact
    if before.story[before.exchanges.size + 1].has(fact)
        and draws_out(exchange.parcel.letter, fact, reply.openness)
        and not has_held_since_told(fact, before.exchanges, before.story) {
      reply.remarks.has(:revives(fact))
        and after.note(topic) == Note { fact, learned: reply.year, heard: reply.year }
    }
  }
}

// Whether the fact has been true ever since she last stated it, as she comes to write the letter
// after `earlier`. That is, she has stated it since any year in which it was untrue.
spec fn has_held_since_told(fact: Fact, earlier: [Exchange], story: [Life]) -> Bool {
  every at in 0..=earlier.size + 1 {
    story[at].has(fact) or any later in at..earlier.size { earlier[later].reply.states(fact) }
  }
}

// Her life in every year from the parting on, which you only see once the last letter is sent.
pub fn Game.revealed(self) -> List<Life>? {
  claim if @is_over() { result == @story } else { result is none }

  if @is_over() { @story } else { none }
}
