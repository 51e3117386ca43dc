import ./reply { Remark }

fn saying(year: Year, remarks: List<Remark>, rim: Width? = none) -> Reply {
  Reply { year, openness: :warm, remarks, seat: none, rim }
}

const start = Picture.at_parting()

test "a letter that gives nothing away changes nothing" {
  expect start.after(saying(1970, [:evades(:heart), :ignores])) == start
}

test "a new fact is dated by the letter that told it" {
  picture = start.after(saying(1966, [:tells(:orchard, :asked)]))
  expect picture.note(:house) == Note { fact: :orchard, learned: 1966, heard: 1966 }
  expect picture.note(:heart) == Note { fact: :single, learned: 1959, heard: 1959 }
}

test "a confirmed fact keeps the year that you learned it" {
  picture = start.after(saying(1962, [:confirms(:bakery)]))
  expect picture.note(:house) == Note { fact: :bakery, learned: 1959, heard: 1962 }
}

test "a fact that has come back is learned afresh" {
  picture = start.after(saying(1962, [:confirms(:honey)])).after(saying(1980, [:revives(:honey)]))
  expect picture.note(:glaze) == Note { fact: :honey, learned: 1980, heard: 1980 }
}

test "a denied fact is struck out, and is learned afresh if it comes true again" {
  denied = start.after(saying(1966, [:denies(:honey)])).after(saying(1968, [:denies(:honey)]))
  expect denied.note(:glaze) == Note { fact: :honey, learned: 1959, heard: 1959, denied: 1966 }
  expect not denied.believes(:honey)
  again = denied.after(saying(1980, [:tells(:honey, :asked)]))
  expect again.note(:glaze) == Note { fact: :honey, learned: 1980, heard: 1980 }
}

test "a measurement has its own year" {
  picture = start.after(saying(1961, [:confirms(:porridge_bowls)], rim: 160))
  expect picture.measure == Measure { rim: 160, learned: 1961 }
}
