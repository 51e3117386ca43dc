pub const all_pieces: List<Piece> =
  List.filled_by(80, at => Piece { year: 1960 + at / 2, tone: Tone.all[at % 2] })

test "each year's two pieces of news touch different parts of her life" {
  for year in 1960..=1999 {
    expect news_of(year, :glad).topic != news_of(year, :sore).topic
  }
}

test "every part of her life is touched by good news and by bad" {
  for topic in Topic.all {
    for tone in Tone.all {
      expect List.filled_by(40, at => news_of(1960 + at, tone)).has(News { topic, tone })
    }
  }
}
