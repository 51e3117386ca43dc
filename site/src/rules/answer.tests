import ./diary { News, Piece }

const quiet_years = List.filled(7, Life.at_parting())

// She has moved house, changed her glaze and fallen for a married man, and has told you none of it.
fn writer(openness: Openness) -> Writer {
  var life = Life.at_parting()
  for fact in [Fact.orchard, Fact.celadon, Fact.pining] { life.become(fact) }
  life.rim = 165
  Writer { year: 1966, life, past: quiet_years, openness, told: Picture.at_parting() }
}

fn remarks(openness: Openness, lines: [Line]) -> List<Remark> {
  writer(openness).answer(Letter.of(lines), Lid {}).remarks
}

test "a secret waits until she's confiding" {
  expect remarks(:warm, [:ask(:heart), :ask(:house)]) == [:evades(:heart), :tells(:orchard, :asked)]
  expect remarks(:confiding, [:ask(:heart)])[0] == :tells(:pining, :asked)
}

test "asked about something that hasn't changed, she says so" {
  expect remarks(:warm, [:ask(:clay)]) == [:confirms(:red_clay)]
}

test "a stale assumption is corrected, denied or let pass, as she cools" {
  expect remarks(:warm, [:assume(:bakery)]) == [:tells(:orchard, :corrected)]
  expect remarks(:warm, [:assume(:single)]) == [:denies(:single)]
  expect remarks(:guarded, [:assume(:bakery)]) == [:denies(:bakery)]
  expect remarks(:closed, [:assume(:bakery)]) == [:ignores]
}

test "news that chimes is answered in kind, and news that doesn't isn't" {
  glad = News { topic: :house, tone: :glad }
  sore = News { topic: :house, tone: :sore }
  expect remarks(:guarded, [:share(glad)]) == [:reacts(:chimed), :tells(:orchard, :in_kind)]
  expect remarks(:guarded, [:share(sore)]) == [:reacts(:heard)]
  expect remarks(:closed, [:share(glad)]) == [:ignores]
}

test "a page of your diary is news like any other, and is worth more for being asked for" {
  letter = Letter.of([:recall(Piece { year: 1961, tone: :glad })])
  expect Writer { ..writer(:guarded), pending_postscript: :house }.answer(letter, Lid {}).remarks
    == [:reacts(:answered), :tells(:orchard, :in_kind)]
  expect Writer { ..writer(:closed), pending_postscript: :house }.answer(letter, Lid {}).remarks
    == [:ignores]
}

test "when she's confiding she adds one thing, and not one that she has just said" {
  expect remarks(:confiding, [:ask(:glaze)])
    == [:tells(:celadon, :asked), :tells(:orchard, :unasked)]
}

test "she measures her bowl if you ask, however closed she is" {
  expect writer(:closed).answer(Letter.of([:ask(:bowls)]), Lid {}).rim == 165
  expect writer(:warm).answer(Letter.of([:assume(:porridge_bowls)]), Lid {}).rim is none
}

test "she says how the lid sat, unless she's closed" {
  expect writer(:guarded).answer(Letter.blank(), Lid { width: 150 }).seat == :rattles
  expect writer(:closed).answer(Letter.blank(), Lid { width: 150 }).seat is none
}

// She left her porridge bowls for just one year.
fn after_a_break(year: Year, lines: [Line]) -> Reply {
  var past = copy quiet_years
  past[year - parting_year].become(:tea_bowls)
  Writer {
    year: 1966,
    life: Life.at_parting(),
    past,
    openness: :confiding,
    told: Picture.at_parting(),
  }.answer(Letter.of(lines), Lid {})
}

test "a break of one year is enough, whenever it fell" {
  reply = after_a_break(each(1960..=1965), [each(Line.ask(:bowls), Line.assume(:porridge_bowls))])
  expect reply.remarks == [:revives(:porridge_bowls)]
}

test "she doesn't volunteer that a fact has come back" {
  expect after_a_break(1962, []).remarks.is_empty()
}

test "bowls that have come back are measured only if you ask" {
  expect after_a_break(1962, [:ask(:bowls)]).rim == 150
  expect after_a_break(1962, [:assume(:porridge_bowls)]).rim is none
}

test "a true guess at what isn't in your picture is news, with no measurement" {
  var guessed = writer(:closed)
  guessed.life.become(:tea_bowls)
  reply = guessed.answer(Letter.of([:assume(:tea_bowls)]), Lid {})
  expect reply.remarks == [:tells(:tea_bowls, :guessed)] and reply.rim is none
}

test "a wrong guess doesn't make news of what you already knew" {
  reply = writer(:warm).answer(Letter.of([:assume(:tea_bowls)]), Lid {})
  expect reply.remarks == [:confirms(:porridge_bowls)] and reply.rim == 165
}
