// What's saved: enough to replay the correspondence, and the parcel that you're still packing.
import json { Json }
import ./calendar { letter_count, parting_year }
import ./diary { Piece }
import ./game { Game, Parcel }
import ./letter { Letter, Line }
import ./lid { Lid }

// `seed` is none until you begin. A game that was saved before she wrote postscripts has no
// `has_postscripts`, and goes on without them.
pub data Progress {
  seed: Int? = none,
  has_postscripts: Bool = false,
  sent: List<Parcel> = [],
  letter: Letter = Letter.blank(),
  lid: Lid = Lid {},
  has_arrived: Bool = false,
} where are_in_turn(sent) and may_follow(letter, sent)

pub Progress is Json

fn are_in_turn(sent: [Parcel]) -> Bool {
  claim result == every at, parcel in sent { may_follow(parcel.letter, sent[..at]) }

  for at, parcel in sent {
    if not may_follow(parcel.letter, sent[..at]) { return false }
  }

  true
}

fn may_follow(letter: Letter, earlier: [Parcel]) -> Bool {
  letter.lines.all(line => line is not :recall(page) or is_untold_page(page, earlier))
}

// The page is from an earlier year than the next letter's, and none of these told her of it.
fn is_untold_page(page: Piece, earlier: [Parcel]) -> Bool {
  if page.year - parting_year > earlier.size { return false }
  for at, parcel in earlier {
    if parcel.letter.tells(page, parting_year + 1 + at) { return false }
  }

  true
}

// You can't tell her the same news twice, or before it has happened. That holds of any save.
pub proof fn tells_news_once(progress: Progress, piece: Piece, at: Size) {
  require at < progress.sent.size and progress.sent[at].letter.tells(piece, 1960 + at)
  claim piece.year <= 1960 + at
  claim every before in 0..at { not progress.sent[before].letter.tells(piece, 1960 + before) }
}

// Everything that you can do to what's saved.
pub type Move = begin(seed: Int) | toggle(Line) | shape(Lid) | post | arrive | burn

// `seen` is what the tab was showing when you chose the move. A tab that has been asleep may have
// missed what another one saved, and then it only catches up.
pub fn Progress.make(edit self, move: Move, seen: Progress) {
  claim never panics
  claim if old self != seen { identical(self, old self) }

  // Only burning loses a game, or a parcel that you've sent.
  claim if old @seed is not none and move != :burn {
    @seed == old @seed and @sent.size >= old @sent.size and @sent[..old @sent.size] == old @sent
  }

  // Every new game has postscripts, and no game gains or loses them on the way.
  claim if old @seed is none and @seed is not none { @has_postscripts }
  claim if old @seed is not none and move != :burn { @has_postscripts == old @has_postscripts }

  // No parcel goes but the one that you were looking at, and that one does.
  spec is_posted =
    move == :post and old self == seen and seen.letter.lines.size > 0 and seen.sent.size < 40
  claim if is_posted {
    @sent == seen.sent + [Parcel { letter: seen.letter, lid: seen.lid }]
  } else {
    @sent.size <= old @sent.size
  }

  // A page of your diary gets into a letter only as an answer that's on offer.
  claim every line in @letter.lines {
    if line is :recall(page) and not old @letter.lines.has(line) { seen.offers(page) }
  }

  // Any other line, and a page that's on offer, goes in if there's room.
  claim if move is :toggle(line)
      and old self == seen
      and (line is not :recall(page) or seen.offers(page)) {
    @letter.lines.has(line) == (not seen.letter.lines.has(line) and seen.letter.has_room_for(line))
  }

  if self != seen { return }
  match move {
    :begin(seed) => if @seed is none { self = Progress { seed, has_postscripts: true } }
    :toggle(line) => @toggle(line)
    :shape(lid) => @lid = lid
    :post => @post()
    :arrive => @has_arrived = true
    :burn => self = Progress {}
  }
}

fn Progress.toggle(edit self, line: Line) {
  if line is :recall(page) and not @letter.lines.has(line) and not @offers(page) { return }
  @letter.toggle(line)
}

// Whether it's an answer on offer, and one that would go as a page of your diary.
fn Progress.offers(self, page: Piece) -> Bool {
  seed = @seed else return false
  game = Game.replay(seed, @sent, has_postscripts: @has_postscripts)
  game.answer_on_offer(page.tone) == page
    and Line.telling(page, game.latest_year() + 1) is :recall(_)
}

// The next lid starts as a copy of this one. A blank letter isn't sent, so a second press of the
// button can't cost you a year.
fn Progress.post(edit self) {
  claim if old @letter.lines.is_empty() or old @sent.size >= letter_count {
    identical(self, old self)
  } else {
    @sent == old @sent + [Parcel { letter: old @letter, lid: old @lid }]
      and @letter.lines.is_empty()
  }

  // The seed is her life, which nothing that you send alters.
  claim identical(self, Progress { ..old self, sent: @sent, letter: @letter })

  if @letter.lines.is_empty() or @sent.size >= letter_count { return }
  self = Progress {
    ..self,
    sent: @sent + [Parcel { letter: @letter, lid: @lid }],
    letter: Letter.blank(),
  }
}
