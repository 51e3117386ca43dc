import ./facts { Tone }

const first_life = Life.at_parting()

expect landing(:assume(:bakery), first_life, [], none) == :recognised
expect landing(:assume(:orchard), first_life, [], none) == :outdated
expect landing(:assume(:bakery), first_life, [Letter.of([:assume(:bakery)])], none) == :repeated
expect landing(:assume(:bakery), first_life, [Letter.of([:ask(:house)])], none) == :recognised

test "news lands by how that part of her own life is going" {
  // At the parting she's happy over the bakery, and bitter about Father.
  expect news_landing(News { topic: :house, tone: Tone.glad }, first_life, none) == :chimed
  expect news_landing(News { topic: :house, tone: Tone.sore }, first_life, none) == :heard
  expect news_landing(News { topic: :father, tone: Tone.glad }, first_life, none) == :stung
  expect news_landing(News { topic: :father, tone: Tone.sore }, first_life, none) == :chimed
}

test "an answer is worth 3 if it strikes a chord, and otherwise nothing" {
  scores = [(Topic.house, Tone.glad), (:house, :sore), (:father, :glad), (:father, :sore)].map(
    ((topic, tone)) => news_landing(News { topic, tone }, first_life, topic).score
  )
  expect scores == [3, 0, 0, 3]
}

test "news on another subject isn't an answer" {
  expect news_landing(News { topic: :house, tone: Tone.glad }, first_life, :father) == :chimed
  expect news_landing(News { topic: :father, tone: Tone.glad }, first_life, :house) == :stung
}

test "one stale line outweighs a true one" {
  letter = Letter.of([:assume(:honey), :assume(:married), :ask(:bowls)])
  expect letter_score(letter, first_life, [], none) == -1
}

test "each degree of openness begins where it should" {
  expect openness([0, 0, -3]) == :closed
  expect openness([0, -2, 0]) == :guarded
  expect openness([2, 0, 0]) == :guarded
  expect openness([2, 0, 1]) == :warm
  expect openness([3, 3, 3]) == :warm
  expect openness([4, 2, 4]) == :confiding
}

test "the parting keeps her warm until three letters have replaced it" {
  expect openness([]) == :warm
  expect openness([0]) == :warm
  expect openness([0, 0]) == :guarded
}
