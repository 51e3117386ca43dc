import ./diary { all_pieces }

fn Progress.press(edit self, move: Move) { @make(move, copy self) }

fn Progress.send(edit self, line: Line) {
  @press(:toggle(line))
  @press(:post)
}

// In the life from seed 2, she asks about your heart in 1975.
fn draft_of(year: Int) -> Progress {
  var progress = Progress {}
  progress.press(:begin(2))
  for _ in 1960..year { progress.send(:ask(:clay)) }
  progress
}

// Every page of your diary that the draft will take.
fn pages_taken(progress: Progress) -> List<Piece> {
  all_pieces.filter(page => {
    var tried = copy progress
    tried.press(:toggle(:recall(page)))
    tried.letter.lines.has(:recall(page))
  })
}

const wedding = Piece { year: 1963, tone: :glad }
const quarrel = Piece { year: 1970, tone: :sore }
const walnut = Piece { year: 1975, tone: :glad }

test "only your latest good and bad news on her subject can go, and only in your next letter" {
  expect pages_taken(draft_of(1976)) == [quarrel, walnut]
  expect pages_taken(draft_of(1977)).is_empty()
  expect pages_taken(Progress { ..draft_of(1976), has_postscripts: false }).is_empty()
}

test "news that you've told her gives way to the piece before it" {
  var progress = draft_of(1975)
  progress.send(:share(walnut.news()))
  expect pages_taken(progress) == [wedding, quarrel]
}

test "a page can be struck out again" {
  var progress = draft_of(1976)
  for _ in 0..2 { progress.press(:toggle(:recall(walnut))) }
  expect progress == draft_of(1976)
}

test "a save that tells her something twice, or too soon, can't be read" {
  var progress = draft_of(1970)
  progress.send(:share(quarrel.news()))
  for _ in 1971..=1975 { progress.send(:ask(:clay)) }
  progress.press(:toggle(:recall(walnut)))
  for _ in 0..each(0, 1) { progress.press(:post) }
  save = json.encode(progress)
  expect json.try_decode<Progress>(save) == progress
  for page in [quarrel, Piece { year: 1985, tone: :glad }] {
    expect json.try_decode<Progress>(
      save.replace(
        json.encode(Letter.of([:recall(walnut)])),
        json.encode(Letter.of([:recall(page)])),
      )
    ) is none
  }
}
