// The reckoning at the end: your picture beside the woman, and her life beside what you heard of
// it.
import ./calendar { Year, last_year, letter_count, parting_year }
import ./facts { Fact, Openness, Topic }
import ./game { Exchange, Game }
import ./life { Life }
import ./picture { Picture }

pub type Visit {
  story: List<Life>,
  pub readonly exchanges: List<Exchange>,
  pub readonly picture: Picture,
}
  claim @story.size == letter_count + 1 and @exchanges.size == letter_count
  claim every at, exchange in @exchanges { exchange.reply.year == parting_year + 1 + at }
  claim @story[0] == Life.at_parting()

pub fn Visit.after(game: Game) -> Visit? {
  claim (result is none) == not game.is_over()
  claim if result is some(visit) {
    visit.story == game.revealed()
      and visit.exchanges == game.exchanges
      and visit.picture == game.picture
  }

  Visit { story: try game.revealed(), exchanges: game.exchanges, picture: game.picture }
}

pub fn Visit.life_in(self, year: Year) -> Life {
  claim result == @story[year - 1959]

  @story[year - parting_year]
}

pub fn Visit.woman(self) -> Life {
  claim result == @story.last()

  @life_in(last_year)
}

pub fn Visit.welcome(self) -> Openness {
  claim result == @exchanges.last()?.reply.openness

  @exchanges[letter_count - 1].reply.openness
}

// A fact that's struck out isn't right, even if it has come back.
pub fn Visit.is_right_about(self, topic: Topic) -> Bool {
  spec note = @picture.note(topic)
  claim result == (note.denied is none and @story[40].has(note.fact))

  @picture.believes(@woman().about(topic))
}

pub fn Visit.facts_right(self) -> Int {
  claim result == Topic.all.count(
    topic => @picture.note(topic).denied is none and @story[40].has(@picture.note(topic).fact)
  )

  Topic.all.count(topic => @is_right_about(topic))
}

pub fn Visit.lids_that_fit(self) -> Int {
  claim result
    == @exchanges.count(it => -5 <= it.parcel.lid.width - @story[it.reply.year - 1959].rim <= 5)

  @exchanges.count(it => it.parcel.lid.seat_on(@life_in(it.reply.year).rim) == :fits)
}

pub fn Visit.news_shared(self) -> Int {
  // It counts letters, and that's the number of pieces of news too.
  claim result
    == @exchanges.sum(it => it.parcel.letter.lines.count(line => line is :share(_) | :recall(_)))

  @exchanges.count(exchange => exchange.parcel.letter.lines.any(line => line.news() is not none))
}

pub fn Visit.postscripts_written(self) -> Int {
  claim result == @exchanges.size - @exchanges.count(it => it.postscript is none)

  @exchanges.count(exchange => exchange.postscript is not none)
}

// One is answered if your next letter has news on its subject, whatever she made of that.
pub fn Visit.postscripts_answered(self) -> Int {
  claim result == range_list(1, 40).count(at => @has_an_answer(at))

  var count = 0
  for at in 1..letter_count {
    topic = @exchanges[at - 1].postscript else continue
    if @exchanges[at].parcel.letter.lines.any(line => line.news()?.topic == topic) { count += 1 }
  }

  count
}

spec fn Visit.has_an_answer(self, at: Int) -> Bool {
  0 < at < @exchanges.size and any line in @exchanges[at].parcel.letter.lines {
    line.news() is some(news) and @exchanges[at - 1].postscript == news.topic
  }
}

// A run of years in which one fact held. `heard` is the first of them in which she told you of it.
pub data Chapter { fact: Fact, from: Year, to: Year, heard: Year? }

pub fn Chapter.length(self) -> Int { @to - @from + 1 }

pub fn Chapter.years_unheard(self) -> Int {
  claim @from + result == (@heard else @to + 1)

  (@heard.map(year => year - @from)) else @length()
}

// Whether the fact held in each of the chapter's years, and `heard` is the first that she said so.
spec fn Visit.bears_out(self, chapter: Chapter) -> Bool {
  chapter.from <= chapter.to
    and (every year in chapter.from..=chapter.to { @story[year - 1959].has(chapter.fact) })
    and match chapter.heard {
      some(heard) => chapter.from <= heard <= chapter.to
        and @told_you(chapter.fact, heard)
        and every year in chapter.from..heard { not @told_you(chapter.fact, year) }
      none => every year in chapter.from..=chapter.to { not @told_you(chapter.fact, year) }
    }
}

spec fn Visit.told_you(self, fact: Fact, year: Int) -> Bool {
  year == 1959
    or any exchange in @exchanges { exchange.reply.year == year and exchange.reply.states(fact) }
}

pub fn Visit.chapters(self, topic: Topic) -> List<Chapter> {
  claim every chapter in result { chapter.fact.topic == topic and @bears_out(chapter) }

  // They cover her years without a gap, and a new one begins only where something changed.
  claim result.first()?.from == 1959 and result.last()?.to == 1999
  claim every at in 1..result.size {
    result[at].from == result[at - 1].to + 1 and result[at].fact != result[at - 1].fact
  }

  claim every chapter in result { @is_whole(chapter) }
  claim every year in 1959..=1999 {
    any chapter in result { chapter.from <= year <= chapter.to }
  }

  claim every year in 1960..=1999 {
    result.count(chapter => chapter.from == year) == if @changed_in(topic, year) { 1 } else { 0 }
  }

  var chapters = List<Chapter>()
  for year in parting_year..=last_year {
    invariant every chapter in chapters { chapter.fact.topic == topic and @bears_out(chapter) }
    invariant if chapters.last() is some(last) { last.to == year - 1 } else { year == 1959 }
    invariant every done in 1959..year {
      any chapter in chapters { chapter.from <= done <= chapter.to }
    }

    invariant every other in 1960..=1999 {
      chapters.count(chapter => chapter.from == other)
        == if other < year and @changed_in(topic, other) { 1 } else { 0 }
    }

    fact = @life_in(year).about(topic)
    if chapters.last()?.fact != fact {
      chapters.push(Chapter { fact, from: year, to: year, heard: none })
    }

    edit chapter = chapters[chapters.size - 1]
    chapter.to = year
    if chapter.heard is none and @was_stated(fact, year) { chapter.heard = year }
  }

  chapters
}

// Her first letter told you everything.
fn Visit.was_stated(self, fact: Fact, year: Year) -> Bool {
  claim result == @told_you(fact, year)

  year == parting_year or @exchanges[year - parting_year - 1].reply.states(fact)
}

// Whether this part of her life was different the year before.
spec fn Visit.changed_in(self, topic: Topic, year: Int) -> Bool {
  year > 1959 and @story[year - 1959].about(topic) != @story[year - 1960].about(topic)
}

// Whether the chapter runs from a change to the next one, or to the visit.
spec fn Visit.is_whole(self, chapter: Chapter) -> Bool {
  (chapter.from == 1959 or @changed_in(chapter.fact.topic, chapter.from))
    and (chapter.to == 1999 or @changed_in(chapter.fact.topic, chapter.to + 1))
}

// Every change in her life after the parting, from the earliest.
pub fn Visit.changes(self) -> List<Chapter> {
  claim every chapter in result {
    chapter.from > 1959 and @bears_out(chapter) and @is_whole(chapter)
  }

  claim every at in 1..result.size { result[at - 1].from <= result[at].from }

  // Each change is there just once.
  claim every topic: Topic {
    every year in 1960..=1999 {
      result.count(chapter => chapter.fact.topic == topic and chapter.from == year)
        == if @changed_in(topic, year) { 1 } else { 0 }
    }
  }

  // Whatever is so in some year, and wasn't at the parting, came with a change.
  claim every year in 1959..=1999 {
    every fact: Fact {
      if @story[year - 1959].has(fact) and not @story[0].has(fact) {
        any chapter in result { chapter.fact == fact and chapter.from <= year }
      }
    }
  }

  var found = List<Chapter>()
  for at, topic in Topic.all {
    invariant every other: Topic {
      every year in 1960..=1999 {
        found.count(chapter => chapter.fact.topic == other and chapter.from == year)
          == if Int(other) < at and @changed_in(other, year) { 1 } else { 0 }
      }
    }

    invariant every year in 1959..=1999 {
      every fact: Fact {
        if Int(fact.topic) < at and @story[year - 1959].has(fact) and not @story[0].has(fact) {
          any chapter in found { chapter.fact == fact and chapter.from <= year }
        }
      }
    }

    found.extend(@changes_to(topic))
  }

  found.sorted_by(chapter => chapter.from)
}

// You heard of a change if she told you of it while it lasted.
pub fn Visit.changes_heard(self) -> Int {
  claim result == @changes()
    .count(chapter => any year in chapter.from..=chapter.to { @told_you(chapter.fact, year) })

  @changes().count(chapter => chapter.heard is not none)
}

fn Visit.changes_to(self, topic: Topic) -> List<Chapter> {
  claim every chapter in result {
    chapter.from > 1959 and @bears_out(chapter) and @is_whole(chapter)
  }

  claim every other: Topic {
    every year in 1960..=1999 {
      result.count(chapter => chapter.fact.topic == other and chapter.from == year)
        == if other == topic and @changed_in(topic, year) { 1 } else { 0 }
    }
  }

  claim every year in 1959..=1999 {
    fact = @story[year - 1959].about(topic)
    @story[0].has(fact) or any chapter in result { chapter.fact == fact and chapter.from <= year }
  }

  @chapters(topic).filter(chapter => chapter.from > parting_year)
}

// The private things that she lived through and never once told you, each at its first coming.
pub fn Visit.unposted(self) -> List<Chapter> {
  claim every chapter in result {
    every exchange in @exchanges { not exchange.reply.states(chapter.fact) }
  }

  claim every chapter in result {
    chapter.fact.needs is :warm | :confiding
      and @story[chapter.from - 1959].has(chapter.fact)
      and every year in 1959..chapter.from { not @story[year - 1959].has(chapter.fact) }
  }

  // None is left out, and none is there twice.
  claim every life in @story {
    every fact: Fact {
      if life.has(fact) and fact.needs is :warm | :confiding {
        result.any(chapter => chapter.fact == fact)
          or any exchange in @exchanges { exchange.reply.states(fact) }
      }
    }
  }

  claim every later in 0..result.size {
    every earlier in 0..later {
      result[earlier].fact != result[later].fact and result[earlier].from <= result[later].from
    }
  }

  var found = List<Chapter>()
  changes = @changes()
  for at, chapter in changes {
    invariant every other in found { changes[..at].has(other) }
    invariant every other in changes[..at] {
      if other.fact.needs.reaches(:warm) and not @was_ever_stated(other.fact) {
        any kept in found { kept.fact == other.fact }
      }
    }

    invariant every kept in found {
      every other in changes { other.fact != kept.fact or kept.from <= other.from }
    }

    invariant every later in 0..found.size {
      every earlier in 0..later {
        found[earlier].fact != found[later].fact and found[earlier].from <= found[later].from
      }
    }

    is_secret = chapter.fact.needs.reaches(:warm) and not @was_ever_stated(chapter.fact)
    if is_secret and not found.any(other => other.fact == chapter.fact) { found.push(chapter) }
  }

  proof has_no_secrets_at_first(@story[0])
  found
}

// So each secret came with a change, and her first letter told none.
proof fn has_no_secrets_at_first(life: Life) {
  require life == Life.at_parting()
  claim every fact: Fact {
    if life.has(fact) { not fact.needs.reaches(:warm) }
  }
}

fn Visit.was_ever_stated(self, fact: Fact) -> Bool {
  @exchanges.any(exchange => exchange.reply.states(fact))
}
