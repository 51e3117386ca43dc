// What stands on the shelves. Every drawing here is as high as the others of its kind and as wide
// as it needs to be, so a row of them that are given one height all have one scale.
import ../rules/lid { Lid, Seat }
import ./pottery { Bowl, BowlShape, LidShape }

const margin = 10

pub view LoneLid(lid: Lid) {
  room = lid.width + 2 * margin

  <svg viewBox="{-F64(room) / 2.0} -100 {room} 100" width={room} height="100" aria-hidden="true">
    <LidShape lid={lid}/>
  </svg>
}

// A bowl of hers with a lid of yours on it, or in it.
pub view Pot(bowl: Bowl, lid: Lid) {
  room = max(Int(lid.width), Int(bowl.rim)) + 2 * margin
  seat = lid.seat_on(bowl.rim)

  <svg viewBox="{-F64(room) / 2.0} -235 {room} 235" width={room} height="235" aria-hidden="true">
    <BowlShape bowl={bowl} is_cut_open={seat is :falls_in | :rattles}/>
    <g transform="translate(0 {sinking(bowl, lid, seat) - bowl.height()}) rotate({tilt(seat)})">
      <LidShape lid={lid}/>
    </g>
  </svg>
}

// How far below the rim the lid comes to rest.
fn sinking(bowl: Bowl, lid: Lid, seat: Seat) -> F64 {
  match seat {
    :falls_in => bowl.depth_where(lid.width) * 0.72
    :rattles => 9.0
    else => 0.0
  }
}

table tilt(seat: Seat) -> Int {
  :falls_in => 13
  :rattles  => -6
  else      => 0
}
