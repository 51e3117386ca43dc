pub const all_pieces: List<Piece> =
  List.filled_by(80, at => Piece { year: 1960 + at / 2, tone: Tone.all[at % 2] })

test "each year's two pieces of news touch different parts of her life" {
  for year in 1960..=1999 {
    expect Piece { year, tone: :glad }.topic() != Piece { year, tone: :sore }.topic()
  }
}

test "every part of her life is touched by good news and by bad" {
  for topic in Topic.all {
    for tone in Tone.all {
      expect all_pieces.any(piece => piece.news() == News { topic, tone })
    }
  }
}
