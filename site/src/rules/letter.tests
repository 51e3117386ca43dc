import ./diary { all_pieces }

const good_news = Line.share(News { topic: :house, tone: :glad })
const bad_news = Line.share(News { topic: :clay, tone: :sore })

test "a third question doesn't fit, but another kind of line does" {
  letter = Letter.of([:ask(:bowls), :ask(:heart), :ask(:father), :assume(:honey)])
  expect letter.lines == [:ask(:bowls), :ask(:heart), :assume(:honey)]
}

test "a fourth line doesn't fit" {
  letter = Letter.of([:assume(:honey), :assume(:bakery), good_news, :ask(:bowls)])
  expect letter.lines == [:assume(:honey), :assume(:bakery), good_news]
}

test "a line replaces one on the same subject, even in a full letter" {
  var letter = Letter.of([:ask(:glaze), :ask(:house), good_news])
  letter.toggle(:assume(:honey))
  letter.toggle(bad_news)
  expect letter.lines == [:ask(:house), :assume(:honey), bad_news]
}

test "a line that's refused replaces nothing" {
  var letter = Letter.of([:ask(:bowls), :ask(:house), :assume(:honey)])
  letter.toggle(:ask(:glaze))
  expect letter.lines == [:ask(:bowls), :ask(:house), :assume(:honey)]
}

test "no two lines have the same subject" (presses: List<Line>) {
  var letter = Letter.blank()
  for line in presses { letter.toggle(line) }
  expect Set.of(letter.lines.map(line => line.subject())).size == letter.lines.size
}

test "a page of your diary is the letter's one piece of news" {
  page = Line.recall(Piece { year: 1963, tone: :glad })
  var letter = Letter.of([:ask(:glaze), :ask(:house), good_news])
  letter.toggle(page)
  expect letter.lines == [:ask(:glaze), :ask(:house), page]
  expect not Letter.of([:ask(:glaze), :ask(:house), :assume(:plait)]).has_room_for(page)
}

test "a piece is shared in its own year, and is a page of your diary after that" {
  for piece in all_pieces {
    expect Line.telling(piece, piece.year) == :share(piece.news())
    expect Line.telling(piece, piece.year + 1) == :recall(piece)
    expect piece.news().piece_in(piece.year) == piece
  }
}
