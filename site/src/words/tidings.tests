// A save only says whether you shared the good news or the bad. So if a piece of news were moved or
// replaced, an old letter would say something that you never wrote.
test "each year's news is what it was when games were first saved" {
  for (year, good, bad) in gists {
    expect tiding(Piece { year, tone: :glad }).text.contains(good)
    expect tiding(Piece { year, tone: :sore }).text.contains(bad)
  }

  expect gists.map(it => it.0) == List.filled_by(40, at => 1960 + at)
}

const gists: List<(WritingYear, Text, Text)> = [
  (1960, "first firing", "Father’s place"),
  (1961, "whitewashed", "where the rest is"),
  (1962, "new carrier", "boat train"),
  (1963, "married Arthur", "great frost"),
  (1964, "London shop", "No baby yet"),
  (1965, "have a boy", "haven’t slept"),
  (1966, "new seam", "roof came down"),
  (1967, "skirt", "wants plastic"),
  (1968, "sketchbook", "lost a baby"),
  (1969, "moon men", "banned our lead"),
  (1970, "threw a bowl", "same quarrel"),
  (1971, "lavatory", "new money"),
  (1972, "made a pot", "found a debt"),
  (1973, "watch me work", "bypass"),
  (1974, "candlelight", "Mother died"),
  (1975, "planted me a walnut", "shop window"),
  (1976, "drought", "well is dry"),
  (1977, "Jubilee", "critic"),
  (1978, "prize bowl", "sooner die"),
  (1979, "learned to swim", "crawled"),
  (1980, "museum", "something foolish"),
  (1981, "debt is paid", "thumb has gone"),
  (1982, "old yellow", "shouted at Peter"),
  (1983, "Leeds", "shut the station"),
  (1984, "stranger’s stove", "Peter gone"),
  (1985, "Venice", "worked out"),
  (1986, "stopped dyeing", "ninety thousand"),
  (1987, "big elm", "took the chimney"),
  (1988, "truer lid", "teeth out"),
  (1989, "wheel mended", "Arthur got lost"),
  (1990, "has a daughter", "spoiled the lot"),
  (1991, "Father’s stone", "when his wife"),
  (1992, "shone", "buried Arthur"),
  (1993, "let the barn", "annexe"),
  (1994, "one lid a day", "older now than Father"),
  (1995, "child made a bowl", "can’t lift"),
  (1996, "thumbprint", "fell in the yard"),
  (1997, "walnut has fruited", "eyes are clouding"),
  (1998, "eyes done", "dropped the last bowl"),
  (1999, "bought a ticket", "kiln go out"),
]
