// How the two shelves say that a lid sat. Her own words for it are in prose.stet.
import ../rules/lid { Seat }

// On the desk, `mark` follows the lid's year and `verdict` ends its name. `verb` is for the visit.
pub data SeatWords { mark: Text?, verdict: Text, verb: Text }

pub table seat_words(seat: Seat) -> SeatWords {
  :falls_in  => SeatWords { mark: "−−", verdict: "far too small", verb: "falls in" }
  :rattles   => SeatWords { mark: "−", verdict: "a little small", verb: "rattles" }
  :fits      => SeatWords { mark: none, verdict: "a good fit", verb: "fits" }
  :overhangs => SeatWords { mark: "+", verdict: "a little big", verb: "overhangs" }
  :swamps    => SeatWords { mark: "++", verdict: "far too big", verb: "swamps it" }
}

pub const no_verdict = "she didn’t say how it sat"
