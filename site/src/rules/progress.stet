// What's saved: enough to replay the correspondence, and the parcel that you're still packing.
import json { Json }
import ./calendar { letter_count }
import ./game { Parcel }
import ./letter { Letter }
import ./lid { Lid }

// `seed` is none until you begin.
pub data Progress {
  seed: Int? = none,
  sent: List<Parcel> = [],
  letter: Letter = Letter.blank(),
  lid: Lid = Lid {},
  has_arrived: Bool = false,
}

pub Progress is Json

// The next lid starts as a copy of this one. A blank letter isn't sent, so a second press of the
// button can't cost you a year.
pub fn Progress.post(edit self) {
  claim if old @letter.lines.is_empty() or old @sent.size >= letter_count {
    identical(self, old self)
  } else {
    @sent == old @sent + [Parcel { letter: old @letter, lid: old @lid }]
      and @letter.lines.is_empty()
  }

  // The seed is her life, which nothing that you send alters.
  claim identical(self, Progress { ..old self, sent: @sent, letter: @letter })

  if @letter.lines.is_empty() or @sent.size >= letter_count { return }
  @sent.push(Parcel { letter: @letter, lid: @lid })
  @letter = Letter.blank()
}
