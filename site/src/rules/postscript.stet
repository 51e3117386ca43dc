// What she asks about in a postscript, which is whatever is on her own mind.
import ./facts { Topic }
import ./life { Life }
import ./picture { Picture }

// `years` is her life from the parting up to now, and `picture` is yours after this letter.
pub fn on_her_mind(years: [Life], picture: Picture) -> Topic? {
  proved require years.size > 0
  claim never panics
  claim is_on_her_mind(result, years, picture)

  life = years[years.size - 1]
  Topic.all
    .filter(topic => not picture.believes(life.about(topic)))
    .min_by(topic => (-last_change(topic, years), Int(topic)))
}

// Of the subjects that you have wrong or struck out, it's the one that changed last, or the first
// of those that did. It's none just when there's no such subject.
pub spec fn is_on_her_mind(subject: Topic?, years: [Life], picture: Picture) -> Bool {
  life = years[years.size - 1]
  some(topic) = subject else return every other: Topic { not is_amiss(other, life, picture) }
  is_amiss(topic, life, picture) and every other: Topic {
    if is_amiss(other, life, picture) {
      last_change(other, years) < last_change(topic, years)
        or (last_change(other, years) == last_change(topic, years) and Int(topic) <= Int(other))
    }
  }
}

spec fn is_amiss(topic: Topic, life: Life, picture: Picture) -> Bool {
  picture.note(topic).fact != life.about(topic) or picture.note(topic).denied is not none
}

// How many years after the parting this part of her life last changed, or 0 if it never has.
fn last_change(topic: Topic, years: [Life]) -> Size {
  claim never panics
  claim result == 0
    or (result < years.size and years[result].about(topic) != years[result - 1].about(topic))
  claim every at in result + 1..years.size { years[at].about(topic) == years[at - 1].about(topic) }

  for at in reverse 1..years.size {
    if years[at].about(topic) != years[at - 1].about(topic) { return at }
  }

  0
}
