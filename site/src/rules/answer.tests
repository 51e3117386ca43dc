import ./letter { News }

// She has moved house, changed her glaze and fallen for a married man, and has told you none of it.
fn writer(openness: Openness) -> Writer {
  var life = Life.at_parting()
  for fact in [Fact.orchard, Fact.celadon, Fact.pining] { life.become(fact) }
  life.rim = 165
  Writer { year: 1966, life, openness, told: Picture.at_parting() }
}

fn remarks(openness: Openness, lines: [Line]) -> List<Remark> {
  writer(openness).answer(Letter.of(lines), Lid {}).remarks
}

test "a secret waits until she's confiding" {
  expect remarks(:warm, [:ask(:heart), :ask(:house)]) == [:evades(:heart), :tells(:orchard, :asked)]
  expect remarks(:confiding, [:ask(:heart)])[0] == :tells(:pining, :asked)
}

test "asked about something that hasn't changed, she says so" {
  expect remarks(:warm, [:ask(:clay)]) == [:confirms(:red_clay)]
}

test "a stale assumption is corrected, denied or let pass, as she cools" {
  expect remarks(:warm, [:assume(:bakery)]) == [:tells(:orchard, :corrected)]
  expect remarks(:warm, [:assume(:single)]) == [:denies(:single)]
  expect remarks(:guarded, [:assume(:bakery)]) == [:denies(:bakery)]
  expect remarks(:closed, [:assume(:bakery)]) == [:ignores]
}

test "news that chimes is answered in kind, and news that doesn't isn't" {
  glad = News { topic: :house, tone: :glad }
  sore = News { topic: :house, tone: :sore }
  expect remarks(:guarded, [:share(glad)]) == [:reacts(glad, :chimed), :tells(:orchard, :in_kind)]
  expect remarks(:guarded, [:share(sore)]) == [:reacts(sore, :heard)]
  expect remarks(:closed, [:share(glad)]) == [:ignores]
}

test "when she's confiding she adds one thing, and not one that she has just said" {
  expect remarks(:confiding, [:ask(:glaze)])
    == [:tells(:celadon, :asked), :tells(:orchard, :unasked)]
}

test "she measures her bowl if you ask, however closed she is" {
  expect writer(:closed).answer(Letter.of([:ask(:bowls)]), Lid {}).rim == 165
  expect writer(:warm).answer(Letter.of([:assume(:porridge_bowls)]), Lid {}).rim is none
}

test "she says how the lid sat, unless she's closed" {
  expect writer(:guarded).answer(Letter.blank(), Lid { width: 150 }).seat == :rattles
  expect writer(:closed).answer(Letter.blank(), Lid { width: 150 }).seat is none
}
