// A lid of yours, and how it sits on a bowl.
import ./facts { Fact }
import ./life { Width, first_rim }

// A lid fits if it's within this many millimetres of the rim.
pub const tolerance = 5

// Beyond this it can't be used at all.
const hopeless = 20

pub type Glaze = Fact where it.topic == :glaze
pub type Knob = button | acorn | strap | bird
pub data Lid { width: Width = first_rim, glaze: Glaze = :honey, knob: Knob = :button }

pub type Seat = falls_in | rattles | fits | overhangs | swamps

pub fn Lid.seat_on(self, rim: Width) -> Seat {
  // These are README.md's own numbers, so that a slip in a constant can't move them too.
  claim (result == :fits) == (rim - 5 <= @width <= rim + 5)
  claim if result is :falls_in | :rattles { @width < rim }
  claim if result is :overhangs | :swamps { @width > rim }
  claim (result is :rattles | :overhangs) == (5 < (@width - rim).abs() <= 20)

  gap = @width - rim
  if gap.abs() <= tolerance { return :fits }
  if gap.abs() <= hopeless {
    return if gap < 0 { :rattles } else { :overhangs }
  }

  if gap < 0 { :falls_in } else { :swamps }
}

expect Lid { width: 125 }.seat_on(150) == :falls_in
expect Lid { width: 130 }.seat_on(150) == :rattles
expect Lid { width: 170 }.seat_on(150) == :overhangs
expect Lid { width: 175 }.seat_on(150) == :swamps
