// How Hester changes. Her whole life follows from a seed, and nothing that you write alters it.
// A save has only the seed, so the numbers here, and the order of each list, have to stay put.
import random { Rng }
import ./calendar { last_year, letter_count, parting_year }
import ./facts { Fact, Topic }
import ./life { Life, Width, first_rim }

// Her hand wanders this far, in millimetres, from the size that she means to throw.
const greatest_creep = 25
const creep_step = 5

// Returns her life in the year that you part, and in each year after it.
pub fn life_story(seed: Int) -> List<Life> {
  claim never panics
  claim result.size == letter_count + 1
  claim result[0] == Life.at_parting()

  var rng = random.new(seed)
  var life = Life.at_parting()
  var due = Topic.all.map(topic => parting_year + span(life.about(topic), edit rng))
  heading = rng.choice([-creep_step, creep_step]) else panic("there are two ways to creep")
  var hand = Hand { creep: 0, heading }
  var story: List<Life> = [life]

  for year in parting_year + 1..=last_year {
    for topic in Topic.all {
      if year < due[Int(topic)] { continue }
      choices = successors(life.about(topic)).filter(fact => may_begin(fact, year, life))
      next = rng.choice(choices) else continue
      life.become(next)
      due[Int(topic)] = year + span(next, edit rng)
    }

    hand.wander(edit rng)
    life.rim = Width(intended_rim(life.about(:bowls)) + hand.creep)
    story.push(life)
  }

  story
}

fn span(fact: Fact, edit rng: Rng) -> Int {
  leeway = fact.years / 3
  fact.years + rng.between(-leeway, leeway)
}

type Hand { creep: Int, heading: Int }
  claim -greatest_creep <= @creep <= greatest_creep and -creep_step <= @heading <= creep_step

// Her rims tend to keep creeping the same way, so a close reader can guess next year's.
fn Hand.wander(edit self, edit rng: Rng) {
  if (@creep + @heading).abs() > greatest_creep or rng.below(8) == 0 { @heading = -@heading }
  if rng.below(4) > 0 {
    @creep = (@creep + @heading).clamp(-greatest_creep, greatest_creep)
  }
}

table intended_rim(bowls: Fact) -> Int {
  :salt_bowls   => 90
  :tea_bowls    => 115
  :soup_bowls   => 180
  :fruit_bowls  => 210
  :mixing_bowls => 245
  :bread_bowls  => 280
  else          => first_rim
}

// Some things have to wait for their decade, or for something else in her life.
fn may_begin(fact: Fact, year: Int, life: Life) -> Bool {
  match fact {
    :baby => life.has(:married) and year <= 1976
    :longing => year >= 1967
    :sunburnt | :valley => year >= 1969
    :apprentice | :for_protest => year >= 1972
    :spectacles | :widowed | :ruth => year >= 1975
    :grey | :forgiven | :come_here => year >= 1984
    :white => year >= 1993
    else => true
  }
}

// What each fact can turn into. One that's listed twice is twice as likely.
table successors(fact: Fact) -> List<Fact> {
  :porridge_bowls              => [:tea_bowls, :soup_bowls, :fruit_bowls, :mixing_bowls]
  :salt_bowls                  => [:tea_bowls, :porridge_bowls, :fruit_bowls]
  :tea_bowls                   => [:salt_bowls, :soup_bowls, :mixing_bowls]
  :soup_bowls                  => [:tea_bowls, :mixing_bowls, :bread_bowls]
  :fruit_bowls                 => [:tea_bowls, :porridge_bowls, :bread_bowls]
  :mixing_bowls                => [:salt_bowls, :soup_bowls, :bread_bowls]
  :bread_bowls                 => [:salt_bowls, :soup_bowls, :fruit_bowls]

  :red_clay                    => [:stoneware, :porcelain, :river_clay]
  :stoneware                   => [:porcelain, :black_clay, :scraps]
  :porcelain                   => [:river_clay, :black_clay, :scraps]
  :river_clay                  => [:stoneware, :porcelain, :black_clay]
  :black_clay                  => [:red_clay, :porcelain, :scraps]
  :scraps                      => [:red_clay, :stoneware, :river_clay]

  :honey                       => [:tenmoku, :celadon, :cobalt]
  :tenmoku                     => [:celadon, :tin_white, :copper_red]
  :celadon                     => [:cobalt, :wood_ash, :copper_red]
  :cobalt                      => [:tenmoku, :wood_ash, :tin_white]
  :wood_ash                    => [:honey, :cobalt, :copper_red]
  :tin_white                   => [:honey, :celadon, :wood_ash]
  :copper_red                  => [:tenmoku, :wood_ash, :tin_white]

  :bakery                      => [:orchard, :villa]
  :orchard                     => [:villa, :caravan, :valley]
  :villa                       => [:caravan, :valley, :beach]
  :caravan                     => [:orchard, :valley, :beach]
  :valley                      => [:villa, :caravan, :beach]
  :beach                       => [:orchard, :villa, :caravan]

  :single                      => [:courting, :courting, :pining]
  :pining                      => [:courting, :courting, :alone]
  :courting                    => [:married]
  :married                     => [:strained, :strained, :widowed]
  :strained                    => [:mended, :parted]
  :mended                      => [:widowed]
  :parted or :widowed          => [:alone, :ruth]
  :alone or :nursing_ruth      => [:ruth]
  :ruth                        => [:nursing_ruth]

  :childless                   => [:baby, :longing]
  :longing                     => [:baby, :apprentice]
  :baby                        => [:schoolgirl]
  :schoolgirl                  => [:teenager]
  :teenager                    => [:daughter_gone, :daughter_potting]
  :daughter_gone               => [:daughter_potting, :grandson]
  :daughter_potting            => [:grandson]
  :apprentice                  => [:apprentice_gone]
  :apprentice_gone             => [:saturday_class]
  :grandson or :saturday_class => []

  :plait                       => [:cropped]
  :cropped                     => [:sunburnt, :spectacles]
  :sunburnt                    => [:spectacles]
  :spectacles                  => [:ill, :grey]
  :ill                         => [:grey]
  :grey                        => [:white]
  :white                       => []

  :for_use                     => [:for_art, :for_money]
  :for_art                     => [:for_money, :for_protest, :for_nothing]
  :for_money                   => [:for_art, :for_protest, :for_nothing]
  :for_protest                 => [:for_money, :for_nothing, :for_prayer]
  :for_nothing                 => [:for_use, :for_prayer]
  :for_prayer                  => [:for_use, :for_protest]

  :unforgiven                  => [:forgotten, :missed, :echoed]
  :forgotten                   => [:missed, :echoed]
  :missed                      => [:echoed, :forgotten, :forgiven]
  :echoed                      => [:unforgiven, :missed, :forgiven]
  :forgiven                    => [:missed]

  :back_soon                   => [:homesick, :some_day]
  :homesick                    => [:some_day, :rooted, :afraid]
  :some_day                    => [:homesick, :rooted, :afraid]
  :rooted                      => [:homesick, :afraid, :come_here]
  :afraid                      => [:rooted, :come_here]
  :come_here                   => [:afraid, :homesick]
}
