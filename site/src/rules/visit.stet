// The reckoning at the end: your picture beside the woman, and her life beside what you heard of
// it.
import ./calendar { Year, last_year, letter_count, parting_year }
import ./facts { Fact, Openness, Topic }
import ./game { Exchange, Game }
import ./life { Life }
import ./picture { Picture }

pub type Visit {
  story: List<Life>,
  pub readonly exchanges: List<Exchange>,
  pub readonly picture: Picture,
}
  claim @story.size == letter_count + 1 and @exchanges.size == letter_count
  claim every at, exchange in @exchanges { exchange.reply.year == parting_year + 1 + at }
  claim @story[0] == Life.at_parting()

pub fn Visit.after(game: Game) -> Visit? {
  claim (result is none) == not game.is_over()
  claim if result is some(visit) {
    visit.story == game.revealed()
      and visit.exchanges == game.exchanges
      and visit.picture == game.picture
  }

  Visit { story: try game.revealed(), exchanges: game.exchanges, picture: game.picture }
}

pub fn Visit.life_in(self, year: Year) -> Life {
  claim result == @story[year - 1959]

  @story[year - parting_year]
}

pub fn Visit.woman(self) -> Life {
  claim result == @story.last()

  @life_in(last_year)
}

pub fn Visit.welcome(self) -> Openness {
  claim result == @exchanges.last()?.reply.openness

  @exchanges[letter_count - 1].reply.openness
}

// A fact that's struck out isn't right, even if it has come back.
pub fn Visit.is_right_about(self, topic: Topic) -> Bool {
  spec note = @picture.note(topic)
  claim result == (note.denied is none and @story[40].has(note.fact))

  @picture.believes(@woman().about(topic))
}

pub fn Visit.facts_right(self) -> Int {
  claim result == Topic.all.count(
    topic => @picture.note(topic).denied is none and @story[40].has(@picture.note(topic).fact)
  )

  Topic.all.count(topic => @is_right_about(topic))
}

pub fn Visit.lids_that_fit(self) -> Int {
  claim result
    == @exchanges.count(it => -5 <= it.parcel.lid.width - @story[it.reply.year - 1959].rim <= 5)

  @exchanges.count(it => it.parcel.lid.seat_on(@life_in(it.reply.year).rim) == :fits)
}

pub fn Visit.news_shared(self) -> Int {
  // It counts letters, and that's the number of pieces of news too.
  claim result
    == @exchanges.sum(it => it.parcel.letter.lines.count(line => line is :share(_) | :recall(_)))

  @exchanges.count(exchange => exchange.parcel.letter.lines.any(line => line.news() is not none))
}

pub fn Visit.postscripts_written(self) -> Int {
  claim result == @exchanges.size - @exchanges.count(it => it.postscript is none)

  @exchanges.count(exchange => exchange.postscript is not none)
}

// One is answered if your next letter has news on its subject, whatever she made of that.
pub fn Visit.postscripts_answered(self) -> Int {
  claim result == range_list(1, 40).count(at => @has_an_answer(at))

  var count = 0
  for at in 1..letter_count {
    topic = @exchanges[at - 1].postscript else continue
    if @exchanges[at].parcel.letter.lines.any(line => line.news()?.topic == topic) { count += 1 }
  }

  count
}

spec fn Visit.has_an_answer(self, at: Int) -> Bool {
  0 < at < @exchanges.size and any line in @exchanges[at].parcel.letter.lines {
    line.news() is some(news) and @exchanges[at - 1].postscript == news.topic
  }
}

// A run of years in which one fact held. `heard` is the first of them in which she told you of it.
pub data Spell { fact: Fact, from: Year, to: Year, heard: Year? }

pub fn Spell.length(self) -> Int { @to - @from + 1 }

pub fn Spell.years_unheard(self) -> Int {
  claim @from + result == (@heard else @to + 1)

  (@heard.map(year => year - @from)) else @length()
}

// Whether the fact held in each of the spell's years, and `heard` is the first that she said so.
spec fn Visit.bears_out(self, spell: Spell) -> Bool {
  spell.from <= spell.to
    and (every year in spell.from..=spell.to { @story[year - 1959].has(spell.fact) })
    and match spell.heard {
      some(heard) => spell.from <= heard <= spell.to
        and @told_you(spell.fact, heard)
        and every year in spell.from..heard { not @told_you(spell.fact, year) }
      none => every year in spell.from..=spell.to { not @told_you(spell.fact, year) }
    }
}

spec fn Visit.told_you(self, fact: Fact, year: Int) -> Bool {
  year == 1959
    or any exchange in @exchanges { exchange.reply.year == year and exchange.reply.states(fact) }
}

pub fn Visit.spells(self, topic: Topic) -> List<Spell> {
  claim every spell in result { spell.fact.topic == topic and @bears_out(spell) }

  // They cover her years without a gap, and a new one begins only where something changed.
  claim result.first()?.from == 1959 and result.last()?.to == 1999
  claim every at in 1..result.size {
    result[at].from == result[at - 1].to + 1 and result[at].fact != result[at - 1].fact
  }

  claim every spell in result { @is_whole(spell) }
  claim every year in 1959..=1999 {
    any spell in result { spell.from <= year <= spell.to }
  }

  claim every year in 1960..=1999 {
    result.count(spell => spell.from == year) == if @changed_in(topic, year) { 1 } else { 0 }
  }

  var spells = List<Spell>()
  for year in parting_year..=last_year {
    invariant every spell in spells { spell.fact.topic == topic and @bears_out(spell) }
    invariant if spells.last() is some(last) { last.to == year - 1 } else { year == 1959 }
    invariant every done in 1959..year {
      any spell in spells { spell.from <= done <= spell.to }
    }

    invariant every other in 1960..=1999 {
      spells.count(spell => spell.from == other)
        == if other < year and @changed_in(topic, other) { 1 } else { 0 }
    }

    fact = @life_in(year).about(topic)
    if spells.last()?.fact != fact {
      spells.push(Spell { fact, from: year, to: year, heard: none })
    }

    edit spell = spells[spells.size - 1]
    spell.to = year
    if spell.heard is none and @was_stated(fact, year) { spell.heard = year }
  }

  spells
}

// Her first letter told you everything.
fn Visit.was_stated(self, fact: Fact, year: Year) -> Bool {
  claim result == @told_you(fact, year)

  year == parting_year or @exchanges[year - parting_year - 1].reply.states(fact)
}

// Whether this part of her life was different the year before.
spec fn Visit.changed_in(self, topic: Topic, year: Int) -> Bool {
  year > 1959 and @story[year - 1959].about(topic) != @story[year - 1960].about(topic)
}

// Whether the spell runs from a change to the next one, or to the visit.
spec fn Visit.is_whole(self, spell: Spell) -> Bool {
  (spell.from == 1959 or @changed_in(spell.fact.topic, spell.from))
    and (spell.to == 1999 or @changed_in(spell.fact.topic, spell.to + 1))
}

// Every change in her life after the parting, from the earliest.
pub fn Visit.changes(self) -> List<Spell> {
  claim every spell in result { spell.from > 1959 and @bears_out(spell) and @is_whole(spell) }

  claim every at in 1..result.size { result[at - 1].from <= result[at].from }

  // Each change is there just once.
  claim every topic: Topic {
    every year in 1960..=1999 {
      result.count(spell => spell.fact.topic == topic and spell.from == year)
        == if @changed_in(topic, year) { 1 } else { 0 }
    }
  }

  // Whatever is so in some year, and wasn't at the parting, came with a change.
  claim every year in 1959..=1999 {
    every fact: Fact {
      if @story[year - 1959].has(fact) and not @story[0].has(fact) {
        any spell in result { spell.fact == fact and spell.from <= year }
      }
    }
  }

  var found = List<Spell>()
  for at, topic in Topic.all {
    invariant every other: Topic {
      every year in 1960..=1999 {
        found.count(spell => spell.fact.topic == other and spell.from == year)
          == if Int(other) < at and @changed_in(other, year) { 1 } else { 0 }
      }
    }

    invariant every year in 1959..=1999 {
      every fact: Fact {
        if Int(fact.topic) < at and @story[year - 1959].has(fact) and not @story[0].has(fact) {
          any spell in found { spell.fact == fact and spell.from <= year }
        }
      }
    }

    found.extend(@changes_to(topic))
  }

  found.sorted_by(spell => spell.from)
}

// You heard of a change if she told you of it while it lasted.
pub fn Visit.changes_heard(self) -> Int {
  claim result
    == @changes().count(spell => any year in spell.from..=spell.to { @told_you(spell.fact, year) })

  @changes().count(spell => spell.heard is not none)
}

fn Visit.changes_to(self, topic: Topic) -> List<Spell> {
  claim every spell in result { spell.from > 1959 and @bears_out(spell) and @is_whole(spell) }

  claim every other: Topic {
    every year in 1960..=1999 {
      result.count(spell => spell.fact.topic == other and spell.from == year)
        == if other == topic and @changed_in(topic, year) { 1 } else { 0 }
    }
  }

  claim every year in 1959..=1999 {
    fact = @story[year - 1959].about(topic)
    @story[0].has(fact) or any spell in result { spell.fact == fact and spell.from <= year }
  }

  @spells(topic).filter(spell => spell.from > parting_year)
}

// The private things that she lived through and never once told you, each at its first coming.
pub fn Visit.unposted(self) -> List<Spell> {
  claim every spell in result {
    every exchange in @exchanges { not exchange.reply.states(spell.fact) }
  }

  claim every spell in result {
    spell.fact.needs is :warm | :confiding
      and @story[spell.from - 1959].has(spell.fact)
      and every year in 1959..spell.from { not @story[year - 1959].has(spell.fact) }
  }

  // None is left out, and none is there twice.
  claim every life in @story {
    every fact: Fact {
      if life.has(fact) and fact.needs is :warm | :confiding {
        result.any(spell => spell.fact == fact)
          or any exchange in @exchanges { exchange.reply.states(fact) }
      }
    }
  }

  claim every later in 0..result.size {
    every earlier in 0..later {
      result[earlier].fact != result[later].fact and result[earlier].from <= result[later].from
    }
  }

  var found = List<Spell>()
  changes = @changes()
  for at, spell in changes {
    invariant every other in found { changes[..at].has(other) }
    invariant every other in changes[..at] {
      if other.fact.needs.reaches(:warm) and not @was_ever_stated(other.fact) {
        any kept in found { kept.fact == other.fact }
      }
    }

    invariant every kept in found {
      every other in changes { other.fact != kept.fact or kept.from <= other.from }
    }

    invariant every later in 0..found.size {
      every earlier in 0..later {
        found[earlier].fact != found[later].fact and found[earlier].from <= found[later].from
      }
    }

    is_secret = spell.fact.needs.reaches(:warm) and not @was_ever_stated(spell.fact)
    if is_secret and not found.any(other => other.fact == spell.fact) { found.push(spell) }
  }

  proof has_no_secrets_at_first(@story[0])
  found
}

// So each secret came with a change, and her first letter told none.
proof fn has_no_secrets_at_first(life: Life) {
  require life == Life.at_parting()
  claim every fact: Fact {
    if life.has(fact) { not fact.needs.reaches(:warm) }
  }
}

fn Visit.was_ever_stated(self, fact: Fact) -> Bool {
  @exchanges.any(exchange => exchange.reply.states(fact))
}
