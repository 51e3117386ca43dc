import ../parcels { asking, parcel }
import ./diary { News }
import ./game { Parcel }
import ./lid { Lid }

// The answers here were worked out by hand from a printout of the life that seed 1 gives.
fn visit_after(parcels: [Parcel]) -> Visit {
  Visit.after(Game.replay(1, parcels)) else panic("it isn't over")
}

test "the reckoning counts what's right, even by luck" {
  visit = visit_after(asking(:house, 1960, 1999, lid: Lid { width: 200 }))

  // She has come back round to honey glaze and useful pots without saying so.
  expect Topic.all.filter(topic => visit.is_right_about(topic)) == [:glaze, :house, :pots]
  expect visit.facts_right() == 3 and visit.lids_that_fit() == 4 and visit.news_shared() == 0
  expect visit.changes().size == 7 + 7 + 6 + 4 + 6 + 5 + 6 + 7 + 5 + 5
  expect visit.changes_heard() == 4
}

test "a spell is heard from the year that she tells you, or never" {
  visit =
    visit_after(asking(:clay, 1960, 1974) + asking(:house, 1975, 1975) + asking(:clay, 1976, 1999))
  expect visit.spells(:house) == [
    Spell { fact: :bakery, from: 1959, to: 1963, heard: 1959 },
    Spell { fact: :villa, from: 1964, to: 1971, heard: none },
    Spell { fact: :valley, from: 1972, to: 1980, heard: 1975 },
    Spell { fact: :beach, from: 1981, to: 1992, heard: none },
    Spell { fact: :villa, from: 1993, to: 1999, heard: none },
  ]
  expect visit.spells(:house).map(spell => spell.years_unheard()) == [0, 8, 3, 12, 7]
}

test "a secret that she has told isn't among the unposted ones" {
  expect visit_after(asking(:house, 1960, 1999)).unposted().size == 18

  // Good news of your own, and a true line, leave her warm enough to speak of Tom in 1963.
  warming = parcel([:assume(:honey), :share(News { topic: :heart, tone: :glad })])
  visit = visit_after(List.filled(4, warming) + asking(:house, 1964, 1999))
  expect visit.news_shared() == 4
  expect visit.unposted().size == 17 and visit.unposted()[0].fact == :homesick
}
