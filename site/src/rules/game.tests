import ../parcels { asking, parcel }
import ./diary { News, Piece }
import ./letter { Line }

// Some ways to keep up a correspondence.
type Habit = attentive | questioning | nostalgic

fn letter_by(habit: Habit, game: Game) -> Letter {
  questions = fresh_questions(game)
  match habit {
    :attentive => Letter.of(safe_assumptions(game) + questions)
    :questioning => Letter.of(questions)
    :nostalgic => Letter.of([:assume(:bakery), :assume(:single), questions[0]])
  }
}

fn is_fresh(line: Line, game: Game) -> Bool {
  not game.remembered().any(letter => letter.lines.has(line))
}

// Questions on what you haven't heard of for longest, leaving out any that she has just dodged.
fn fresh_questions(game: Game) -> List<Line> {
  Topic.all
    .sorted_by(topic => game.picture.note(topic).heard)
    .map(topic => Line.ask(topic))
    .filter(line => is_fresh(line, game))
}

// Up to two things that she told you in her last three letters.
fn safe_assumptions(game: Game) -> List<Line> {
  var lines = Topic.all
    .map(topic => game.picture.note(topic))
    .filter(note => note.denied is none and game.latest_year() - note.learned < 3)
    .map(note => Line.assume(note.fact))
    .filter(line => is_fresh(line, game))
  lines.truncate(2)
  lines
}

fn played(seed: Int, habit: Habit) -> Game {
  var game = Game(seed)
  while not game.is_over() {
    game.send(Parcel { letter: letter_by(habit, game), lid: Lid {} })
  }

  game
}

// How many facts of a hundred are right at the end, over ten lives.
fn percent_known(habit: Habit) -> Int {
  List
    .filled_by(10, seed => played(seed, habit))
    .sum(
      game => Topic.all.count(topic => game.picture.believes(game.story[letter_count].about(topic)))
    )
}

fn percent_of_replies(habit: Habit, wanted: Openness) -> Int {
  List
      .filled_by(10, seed => played(seed, habit))
      .sum(game => game.exchanges.count(exchange => exchange.reply.openness == wanted))
    / 4
}

test "listening to her beats questioning her, which beats living in the past" {
  expect percent_known(:attentive) >= percent_known(:questioning) + 15
  expect percent_known(:questioning) > percent_known(:nostalgic)
}

test "she confides in a listener, and closes to someone who writes to the girl she was" {
  expect percent_of_replies(:attentive, :confiding) >= 25
  expect percent_of_replies(:nostalgic, :closed) >= 75
}

test "nothing is revealed until the fortieth letter, and there is no forty-first" (same: Parcel) {
  expect Game.replay(3, List.filled(39, same)).revealed() is none
  game = Game.replay(3, List.filled(41, same))
  expect game.revealed() == life_story(3)
  expect game.exchanges.size == 40 and game.latest_year() == 1999
}

test "in any life, the first lid fits and her glaze is as it was" (seed: Int) {
  exchange = Game.replay(seed, [parcel([:assume(:honey)])]).exchanges[0]
  expect exchange.reply.remarks == [:confirms(:honey)] and exchange.reply.seat == :fits
  expect exchange.reply.openness == :warm and exchange.postscript is none
}

test "she remembers your last two letters when she reads the next" {
  same = parcel([:assume(:unforgiven)])
  blank = parcel([])
  game = Game.replay(3, [same, blank, same])
  expect game.exchanges.map(exchange => exchange.score) == [3, 0, 1]
  expect Game.replay(3, [same, blank, blank, same]).exchanges[3].score == 3
}

fn years_asked(game: Game) -> List<Int> {
  game.exchanges.filter(it => it.postscript is not none).map(it => Int(it.reply.year))
}

test "she asks every other year once something has changed, but not in her last letter" {
  game = Game.replay(1, asking(:clay, 1960, 1999))
  expect years_asked(game) == List.filled_by(18, at => 1963 + 2 * at)
  expect game.exchanges[3].postscript == :heart and game.exchanges[5].postscript == :bowls
}

test "she doesn't ask about what this very letter tells you" {
  about_her_heart = parcel([:ask(:heart), :assume(:honey)])
  game = Game.replay(1, asking(:clay, 1960, 1962) + [about_her_heart])
  expect game.picture.believes(:courting) and game.pending_postscript() == :looks
}

test "she doesn't ask while she's closed" {
  stale = parcel([:assume(:white)])
  game = Game.replay(1, asking(:clay, 1960, 1962) + [stale] + asking(:clay, 1964, 1966))
  expect game.exchanges[3..6].all(it => it.reply.openness == :closed)
  expect years_asked(game) == [1966]
}

test "postscripts that you never answer change nothing else" (seed: Int, letters: [Line; 40]) {
  parcels =
    letters.map(line => parcel([if line is :ask(_) | :assume(_) { line } else { :ask(:clay) }]))

  (game, without) = (Game.replay(seed, parcels), Game.replay(seed, parcels, has_postscripts: false))
  expect game.exchanges.map(it => Exchange { ..it, postscript: none }) == without.exchanges
  expect game.picture == without.picture
}

test "only the very next letter is an answer" {
  // She asks about her sore subject, clay, in 1975, and about something else in 1977.
  good_clay = parcel([:share(News { topic: :clay, tone: :glad })])

  game = Game.replay(1, asking(:clay, 1960, 1975) + [good_clay, good_clay])
  expect game.exchanges[15].postscript == :clay
  expect game.exchanges[16..].map(it => it.score) == [0, -2]
}

test "an answer keeps its worth, though she passes over it" {
  // Her plait and her honey glaze are long gone by 1974, but she's happy up the valley.
  lines = [Line.assume(:plait), :assume(:honey), :recall(Piece { year: 1971, tone: :glad })]
  game = Game.replay(1, asking(:clay, 1960, 1973) + [parcel(lines)])
  expect game.exchanges[14].score == -5 and game.exchanges[14].reply.remarks[2] == :ignores
}

// Her rim is 15.5 cm in 1960, 16 in 1961 and 1962, and 16.5 in 1963.
test "you know how a lid sat if she said, or if she gave the bowl's size, and not otherwise" {
  stale = [Line.assume(:white), :assume(:come_here)]
  game = Game.replay(1, [
    parcel([:ask(:clay)]),
    parcel(stale, lid: Lid { width: 160 }),
    parcel([:ask(:bowls)], lid: Lid { width: 165 }),
    parcel([:ask(:bowls)], lid: Lid { width: 140 }),
  ])
  expect game.exchanges.map(it => it.reply.openness) == [:warm, :closed, :closed, :closed]
  expect game.exchanges.map(it => it.known_seat()) == [:fits, none, :fits, :falls_in]
  expect game.lids_known_to_fit() == 2 and Game(1).lids_known_to_fit() == 0
}
