// The reckoning at the end: your picture beside the woman, and her life beside what you heard of
// it.
import ./calendar { Year, last_year, letter_count, parting_year }
import ./facts { Fact, Openness, Topic }
import ./game { Exchange, Game }
import ./life { Life }
import ./picture { Picture }

pub type Visit {
  story: List<Life>,
  pub readonly exchanges: List<Exchange>,
  pub readonly picture: Picture,
}
  claim @story.size == letter_count + 1 and @exchanges.size == letter_count

pub fn Visit.after(game: Game) -> Visit? {
  claim (result is none) == not game.is_over()
  claim if result is some(visit) {
    visit.exchanges == game.exchanges and visit.picture == game.picture
  }

  Visit { story: try game.revealed(), exchanges: game.exchanges, picture: game.picture }
}

pub fn Visit.life_in(self, year: Year) -> Life { @story[year - parting_year] }

pub fn Visit.woman(self) -> Life { @life_in(last_year) }

pub fn Visit.welcome(self) -> Openness { @exchanges[letter_count - 1].reply.openness }

pub fn Visit.is_right_about(self, topic: Topic) -> Bool { @picture.believes(@woman().about(topic)) }

pub fn Visit.facts_right(self) -> Int { Topic.all.count(topic => @is_right_about(topic)) }

pub fn Visit.lids_that_fit(self) -> Int {
  @exchanges.count(it => it.parcel.lid.seat_on(@life_in(it.reply.year).rim) == :fits)
}

pub fn Visit.news_shared(self) -> Int {
  @exchanges.count(exchange => exchange.parcel.letter.lines.any(line => line is :share(_)))
}

// A run of years in which one fact held. `heard` is the first of them in which she told you of it.
pub data Chapter { fact: Fact, from: Year, to: Year, heard: Year? }

pub fn Chapter.length(self) -> Int { @to - @from + 1 }

pub fn Chapter.years_unheard(self) -> Int { (@heard.map(year => year - @from)) else @length() }

pub fn Visit.chapters(self, topic: Topic) -> List<Chapter> {
  var chapters = List<Chapter>()
  for year in parting_year..=last_year {
    fact = @life_in(year).about(topic)
    if chapters.last()?.fact != fact {
      chapters.push(Chapter { fact, from: year, to: year, heard: none })
    }

    edit chapter = chapters[chapters.size - 1]
    chapter.to = year
    if chapter.heard is none and @was_stated(fact, year) { chapter.heard = year }
  }

  chapters
}

// Her first letter told you everything.
fn Visit.was_stated(self, fact: Fact, year: Year) -> Bool {
  year == parting_year or @exchanges[year - parting_year - 1].reply.states(fact)
}

// Every change in her life after the parting, from the earliest.
pub fn Visit.changes(self) -> List<Chapter> {
  Topic.all
    .flat_map(topic => @chapters(topic))
    .filter(chapter => chapter.from > parting_year)
    .sorted_by(chapter => chapter.from)
}

// The private things that she lived through and never once told you, each at its first coming.
pub fn Visit.unposted(self) -> List<Chapter> {
  claim every chapter in result {
    every exchange in @exchanges { not exchange.reply.states(chapter.fact) }
  }

  var found = List<Chapter>()
  for chapter in @changes() {
    is_secret = chapter.fact.needs.reaches(:warm) and not @was_ever_stated(chapter.fact)
    if is_secret and not found.any(other => other.fact == chapter.fact) { found.push(chapter) }
  }

  found
}

fn Visit.was_ever_stated(self, fact: Fact) -> Bool {
  @exchanges.any(exchange => exchange.reply.states(fact))
}
