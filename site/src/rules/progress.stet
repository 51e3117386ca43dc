// What's saved: enough to replay the correspondence, and the parcel that you're still packing.
import json { Json }
import ./calendar { letter_count }
import ./game { Parcel }
import ./letter { Letter, Line }
import ./lid { Lid }

// `seed` is none until you begin. A game that was saved before she asked questions has no
// `has_postscripts`, and goes on without them.
pub data Progress {
  seed: Int? = none,
  has_postscripts: Bool = false,
  sent: List<Parcel> = [],
  letter: Letter = Letter.blank(),
  lid: Lid = Lid {},
  has_arrived: Bool = false,
}

pub Progress is Json

// Everything that you can do to what's saved.
pub type Move = begin(seed: Int) | toggle(Line) | shape(Lid) | post | arrive | burn

// `seen` is what the tab was showing when you chose the move. A tab that has been asleep may have
// missed what another one saved, and then it only catches up.
pub fn Progress.make(edit self, move: Move, seen: Progress) {
  claim if old self != seen { identical(self, old self) }

  // Only burning loses a game, or a parcel that you've sent.
  claim if old @seed is not none and move != :burn {
    @seed == old @seed and @sent.size >= old @sent.size and @sent[..old @sent.size] == old @sent
  }

  // Every new game has postscripts, and no game gains or loses them on the way.
  claim if old @seed is none and @seed is not none { @has_postscripts }
  claim if old @seed is not none and move != :burn { @has_postscripts == old @has_postscripts }

  // No parcel goes but the one that you were looking at, and that one does.
  spec is_posted =
    move == :post and old self == seen and seen.letter.lines.size > 0 and seen.sent.size < 40
  claim if is_posted {
    @sent == seen.sent + [Parcel { letter: seen.letter, lid: seen.lid }]
  } else {
    @sent.size <= old @sent.size
  }

  if self != seen { return }
  match move {
    :begin(seed) => if @seed is none { self = Progress { seed, has_postscripts: true } }
    :toggle(line) => @letter.toggle(line)
    :shape(lid) => @lid = lid
    :post => @post()
    :arrive => @has_arrived = true
    :burn => self = Progress {}
  }
}

// The next lid starts as a copy of this one. A blank letter isn't sent, so a second press of the
// button can't cost you a year.
fn Progress.post(edit self) {
  claim if old @letter.lines.is_empty() or old @sent.size >= letter_count {
    identical(self, old self)
  } else {
    @sent == old @sent + [Parcel { letter: old @letter, lid: old @lid }]
      and @letter.lines.is_empty()
  }

  // The seed is her life, which nothing that you send alters.
  claim identical(self, Progress { ..old self, sent: @sent, letter: @letter })

  if @letter.lines.is_empty() or @sent.size >= letter_count { return }
  @sent.push(Parcel { letter: @letter, lid: @lid })
  @letter = Letter.blank()
}
