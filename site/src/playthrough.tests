// Whole games, played through the page by someone who keeps a notebook of her letters' words. What
// she writes is checked against her life, and what the page shows against the notebook. Nothing
// here asks the rules what to expect, apart from her life itself and the subjects of your news.
import random { Rng }
import test_tabs { BrowserTab, css }
import ./helpers { open_after }
import ./rules/diary { Piece, all_pieces }
import ./rules/drift { life_story }
import ./rules/facts { Fact, Tone, Topic }
import ./rules/lid { Seat }
import ./rules/life { Life }
import ./rules/reply { Prompt }
import ./words/phrases { phrases, postscript_wordings }
import ./words/prose { centimetres }
import ./words/reader { Meaning, meanings }
import ./words/seats { seat_words }
import ./words/tidings { tiding }
import ./words/wording { wording }

with test_tabs

data Entry { fact: Fact, learned: Int, heard: Int, denied: Int? = none }

// `story` is her life, which is only for checking. `told` has each fact that she stated, and when.
// `shared` has each piece of your own news and when you sent it, and `postscript` is her latest.
// `seats` has how each year's lid sat, where her words let you know.
data Notebook {
  has_postscripts: Bool,
  story: List<Life>,
  entries: List<Entry>,
  rim: Int = 150,
  measured: Int = 1959,
  told: List<(Fact, Int)>,
  lids: List<Int> = [],
  seats: Map<Int, Seat> = Map(),
  shared: List<(Piece, Int)> = [],
  postscript: Topic? = none,
  asked: Int = 0,
  answered: Int = 0,
  letters: List<List<Text>> = [],
  read: List<Meaning> = [],
}

fn Notebook.new(seed: Int, has_postscripts: Bool) -> Notebook {
  story = life_story(seed)
  facts = Topic.all.map(topic => story[0].about(topic))
  Notebook {
    has_postscripts,
    entries: facts.map(fact => Entry { fact, learned: 1959, heard: 1959 }),
    told: facts.map(fact => (fact, 1959)),
    story,
  }
}

fn Notebook.was_so(self, fact: Fact, year: Int) -> Bool { @story[year - 1959].has(fact) }

fn Notebook.seat_in(self, year: Int) -> Seat {
  match @lids[year - 1960] - @story[year - 1959].rim {
    -5..=5 => :fits
    -20..=-6 => :rattles
    6..=20 => :overhangs
    gap => if gap < 0 { :falls_in } else { :swamps }
  }
}

fn text_of(piece: Piece) -> Text { tiding(piece).text }

// Your latest good news and bad on her subject, of what has happened and she hasn't been told.
fn Notebook.answers(self, year: Int) -> List<Piece> {
  untold = all_pieces
    .filter(piece => piece.topic() == @postscript and piece.year <= year)
    .filter(piece => not @shared.any(it => it.0 == piece))
  Tone.all.filter_map(tone => untold.last_where(piece => piece.tone == tone))
}

fn Notebook.share(edit self, tab: BrowserTab, piece: Piece, year: Int) {
  tab.click(css(".offer", showing: text_of(piece)))
  @shared.push((piece, year))
  if piece.topic() == @postscript { @answered += 1 }
}

// Mostly you assume what you've lately heard and ask about the rest, but now and then you lapse.
fn Notebook.write(edit self, tab: BrowserTab, year: Int, edit rng: Rng) {
  var labels = Topic.all
    .sorted_by(topic => @entries[Int(topic)].learned)
    .map(topic => Text(phrases(topic).label))
  rng.shuffle(edit labels[..7])
  rng.shuffle(edit labels[7..])
  tab.click(if rng.below(5) == 0 { "Assume: {labels[0]}" } else { "Ask: {labels[0]}" })
  tab.click("Assume: {labels[9]}")
  answers = @answers(year)
  others = Tone.all.map(tone => Piece { year, tone }).filter(piece => not answers.has(piece))
  expect tab.texts(css(".answers .tiding")) == answers.map(text_of)
  expect tab.texts(css(".news .tiding")) == others.map(text_of)
  match rng.below(4) {
    _ if not answers.is_empty() and rng.below(3) > 0 =>
      @share(tab, answers[rng.below(answers.size)], year)
    0 => @share(tab, Piece { year, tone: Tone.all[rng.below(2)] }, year)
    1 => tab.click("Ask: {labels[1]}")
    else => tab.click("Assume: {labels[8]}")
  }

  width = (@rim + 5 * rng.between(-4, 4)).clamp(60, 320)
  tab.type("Width of the lid", "{width}")
  @lids.push(width)
  expect tab.is_visible("Devon, {year}")
  expect tab.is_visible("Her bowl was {centimetres(@rim)} in {@measured}")
  tab.click("Post the parcel")
}

fn Notebook.read_her_letter(edit self, tab: BrowserTab, year: Int) {
  expect tab.texts(css(".postmark b")) == ["{year}"]
  @letters.push(tab.texts(css(".air-letter p")))
  for passage in tab.texts(css(".passage")) {
    for meaning in meanings(passage) {
      @take_in(meaning, year)
      @read.push(meaning)
    }

    if passage.cut_text("This year’s bowl is ").1 is some(size) {
      @rim = @story[year - 1959].rim
      @measured = year
      @seats[year] = @seat_in(year)
      expect size == "{centimetres(@rim)} across."
    }
  }
}

// This goes back through her years to the first change on a subject that you have amiss.
fn Notebook.on_her_mind(self, year: Int) -> Topic? {
  amiss = @entries
    .filter(entry => entry.denied is not none or not @was_so(entry.fact, year))
    .map(entry => entry.fact.topic)
  for at in reverse 1..=year - 1959 {
    for topic in amiss {
      if @story[at].about(topic) != @story[at - 1].about(topic) { return topic }
    }
  }

  none
}

fn Notebook.read_her_postscript(edit self, tab: BrowserTab, year: Int) {
  is_closed = tab.texts(css(".mood b")) == ["closed"]

  // An answer of yours never hurts, and strikes a chord just if her life is going the same way.
  if @shared.last() is some((piece, sent)) and sent == year and piece.topic() == @postscript {
    expect not tab.texts(css(".passage")).flat_map(it => meanings(it)).has(:hurt)
    is_chord = piece.tone == @story[year - 1959].about(piece.topic()).tone
    expect tab.is_visible("Your news struck a chord.") == (is_chord and not is_closed)
  }

  may_ask = @has_postscripts and year < 1999 and not is_closed and @postscript is none
  @postscript = if may_ask { @on_her_mind(year) } else { none }
  postscripts = tab.texts(css(".postscript"))
  expect postscripts.size == if @postscript is none { 0 } else { 1 }
  topic = @postscript else return
  @asked += 1
  expect postscript_wordings(topic).any(words => postscripts[0] == "P.S. {words}")
  expect tab.texts(css(".asked")) == ["“{postscripts[0].replace("P.S. ", "")}”"]
  expect tab.texts(css(".answers h3")) == ["Her question · {phrases(topic).label}"]
}

// She never lies.
fn Notebook.take_in(edit self, meaning: Meaning, year: Int) {
  match meaning {
    :news(fact) => @learn(fact, year)
    :again(fact) => {
      expect @entries[Int(fact.topic)].fact == fact and not @has_held(fact.topic, year)
      @learn(fact, year)
    }
    :still(fact) => {
      expect @entries[Int(fact.topic)].fact == fact
      @confirm(fact.topic, year)
    }
    :unchanged(topic) => @confirm(topic, year)
    :denial(topic) => {
      expect not @was_so(@entries[Int(topic)].fact, year)
      edit entry = @entries[Int(topic)]
      entry.denied = entry.denied else year
    }
    :lid(seat) => {
      expect seat == @seat_in(year)
      @seats[year] = seat
    }
    :evasion(_) | :lead_in(_) | :hurt => {}
  }
}

fn Notebook.has_held(self, topic: Topic, until: Int) -> Bool {
  entry = @entries[Int(topic)]
  @story[entry.heard - 1959..=until - 1959].all(life => life.has(entry.fact))
}

fn Notebook.learn(edit self, fact: Fact, year: Int) {
  expect @was_so(fact, year)
  @entries[Int(fact.topic)] = Entry { fact, learned: year, heard: year }
  @told.push((fact, year))
}

fn Notebook.confirm(edit self, topic: Topic, year: Int) {
  expect @has_held(topic, year)
  @entries[Int(topic)].heard = year
  @told.push((@entries[Int(topic)].fact, year))
}

fn summaries(entries: [Entry]) -> List<Text> { entries.map(it => Text(wording(it.fact).summary)) }

// Your picture changes only through her letters, and each fact shows the year that you learned it.
fn Notebook.check_the_desk(self, tab: BrowserTab) {
  expect tab.texts(css(".note .summary")) == summaries(@entries)
  expect tab.texts(css(".note .year")) == @entries.map(entry => "{entry.learned}")
  expect tab.texts(css(".note s")) == summaries(@entries.filter(entry => entry.denied is not none))
  expect tab.texts(css(".measure")) == ["Bowl size {centimetres(@rim)} in {@measured}"]
  for entry in @entries {
    since: List<Text> = match entry.denied {
      some(year) => ["no longer so in {year}"]
      none => if entry.heard > entry.learned { ["still so in {entry.heard}"] } else { [] }
    }

    expect tab.texts(css(".note-{entry.fact.topic.name} .since")) == since
    expect drawn(tab, ".pictured", entry.fact.topic) == entry.fact
  }
}

// What follows a lid's year on the desk, and what ends its name.
table marking(seat: Seat?) -> (Str, Str) {
  some(:falls_in)  => ("−−", "far too small")
  some(:rattles)   => ("−", "a little small")
  some(:fits)      => ("", "a good fit")
  some(:overhangs) => ("+", "a little big")
  some(:swamps)    => ("++", "far too big")
  none             => ("", "she didn’t say how it sat")
}

fn Notebook.check_the_shelf(self, tab: BrowserTab) {
  years = List.filled_by(@lids.size, at => 1960 + at)
  gilded = years.filter(year => @seats.get(year) == :fits)
  expect tab.texts(css(".lid-shelf span"))
    == years.map(year => "’{year - 1900}{marking(@seats.get(year)).0}")
  expect tab.texts(css(".lid-shelf .fits")) == gilded.map(year => "’{year - 1900}")
  expect tab.texts(css(".tally")) == ["{gilded.size} of {years.size} fit"]
}

fn drawn(tab: BrowserTab, portrait: Str, topic: Topic) -> Fact? {
  Fact.from_name(try tab.attribute(css("{portrait} .part-{topic.name}"), "data-fact"))
}

// Each lid opens its own year's letters, which read as they did when they came.
fn Notebook.reread(self, tab: BrowserTab) {
  for at, lid in @lids {
    tab.click("{1960 + at}: a lid of {centimetres(lid)}, {marking(@seats.get(1960 + at)).1}")
    expect tab.texts(css("dialog .air-letter p")) == @letters[at]
    expect tab.has_text(css(".enclosed"), "a lid, {centimetres(lid)} across")
    tab.press("escape")
  }
}

data Spell { fact: Fact, from: Int, to: Int, heard: Int? }

// Each run of years in which one fact held.
fn Notebook.spells(self, topic: Topic) -> List<Spell> {
  var spells = List<Spell>(), from = 1959
  for to in 1959..=1999 {
    fact = @story[to - 1959].about(topic)
    if to < 1999 and @was_so(fact, to + 1) { continue }
    years = @told.filter(it => it.0 == fact and from <= it.1 <= to).map(it => it.1)
    spells.push(Spell { fact, from, to, heard: years.min() })
    from = to + 1
  }

  spells
}

fn Notebook.check_the_visit(self, tab: BrowserTab) {
  woman = Topic.all.map(topic => @story[40].about(topic))
  right = @entries.filter(entry => entry.denied is none and woman.has(entry.fact))
  changes = Topic.all.flat_map(topic => @spells(topic)).filter(spell => spell.from > 1959)
  fitting = List.filled_by(40, at => 1960 + at).filter(year => @seat_in(year) == :fits)
  answered: List<Text> = if @asked > 0 { ["{@answered} of {@asked}"] } else { [] }
  expect tab.texts(css("dd"))
    == [
      "{right.size} of 10",
      "{changes.count(spell => spell.heard is not none)} of {changes.size}",
      "{fitting.size} of 40",
      "{@shared.size} of 40",
    ] + answered

  expect tab.texts(css(".comparison .believed")) == summaries(@entries)
  expect tab.texts(css(".comparison .learned")) == @entries.map(entry => "{entry.learned}")
  expect tab.texts(css(".denied")) == summaries(@entries.filter(entry => entry.denied is not none))
  expect tab.texts(css(".comparison .actual")) == woman.map(fact => Text(wording(fact).summary))
  expect tab.texts(css(".comparison .actual:not(.wrong)")) == summaries(right)
  for at, topic in Topic.all {
    expect drawn(tab, ".pictured", topic) == @entries[at].fact
    expect drawn(tab, ".woman", topic) == woman[at]
    @check_the_strand(tab, topic)
  }

  expect tab.texts(css(".pot-shelf .fits")) == fitting.map(year => "{year}")
  for at, lid in @lids {
    (year, rim) = (1960 + at, @story[at + 1].rim)
    expect tab.name_of(css(".pot-shelf button:nth-child({at + 1})"))
      == "{year}: Her bowl is {centimetres(rim)}. Your lid is {centimetres(lid)}, and {seat_words(@seat_in(year)).verb}."
  }

  secrets = changes
    .filter(spell => spell.fact.needs is :warm | :confiding)
    .filter(spell => not @told.any(it => it.0 == spell.fact))
    .filter(spell => not @story[..spell.from - 1959].any(life => life.has(spell.fact)))
    .sorted_by(spell => spell.from)
  expect tab.texts(css(".slip")) == secrets.map(spell => Text(wording(spell.fact).news))
  expect tab.texts(css(".slip + small")) == secrets.map(spell => "{spell.from}")
}

// Her picture of you changes only through your letters, and shows the years that she learned it.
fn Notebook.check_her_picture(self, tab: BrowserTab) {
  latest =
    Topic.all.map(topic => @shared.filter(it => it.0.topic() == topic).max_by(it => it.0.year))
  expect tab.texts(css(".her-picture .believed"))
    == latest.map(told => told.map(it => "{it.0.year}: {text_of(it.0)}") else "She never heard.")
  expect tab.texts(css(".her-picture .learned"))
    == latest.filter_map(told => told.map(it => "{it.1}"))
}

fn Notebook.check_the_strand(self, tab: BrowserTab, topic: Topic) {
  spells = @spells(topic)
  expect tab.count(css(".strand-{topic.name} .spell")) == spells.size
  for at, spell in spells {
    years = if spell.from == spell.to { "{spell.from}" } else { "{spell.from} to {spell.to}" }
    heard = spell.heard.map(year => "You heard in {year}.") else "You weren’t told."
    expect tab.name_of(css(".strand-{topic.name} .spell:nth-child({at + 1})"))
      == "{wording(spell.fact).summary}, {years}. {heard}"
  }
}

fn play(seed: Int, has_postscripts: Bool) -> Notebook {
  var book = Notebook(seed, has_postscripts), rng = random.new(seed)
  tab = open_after([], seed: seed, has_postscripts: has_postscripts)
  for year in 1960..=1999 {
    book.write(tab, year, edit rng)
    book.read_her_letter(tab, year)
    book.read_her_postscript(tab, year)
    book.check_the_desk(tab)
    book.check_the_shelf(tab)
  }

  book.reread(tab)
  tab.click("Go and see her")
  book.check_the_visit(tab)
  book.check_her_picture(tab)
  tab.close()
  book
}

test "the page shows just what her letters said, they're true, and the visit adds up" {
  set_time_limit(10m)
  read = [2, 3, 4].flat_map(seed => play(seed, false).read)

  // These games have to reach each kind of answer, or they'd show little.
  expect read.any(it => it is :again(_)) and read.any(it => it is :denial(_))
  expect read.any(it => it is :still(_)) and read.any(it => it is :unchanged(_))
  for prompt in [Prompt.corrected, :in_kind, :unasked] { expect read.has(:lead_in(prompt)) }
  for seat in Seat.all { expect read.has(:lid(seat)) }
}

test "in a new game she asks what's on her mind, and you can answer with just what's untold" {
  set_time_limit(10m)
  books = [3, 4, 5].map(seed => play(seed, true))

  // These games have to have answers from this year and from the diary, and some left hanging.
  pages = books.sum(book => book.shared.count(it => it.0.year < it.1))
  expect 5 < pages < books.sum(book => book.answered) < books.sum(book => book.asked)
}
