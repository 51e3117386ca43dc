// What stands on the shelves. Every drawing here is as high as the others of its kind and as wide
// as it needs to be, so a row of them that are given one height all have one scale.
import ../rules/lid { Lid }
import ./pottery { LidShape }

const margin = 10

pub view LoneLid(lid: Lid) {
  room = lid.width + 2 * margin

  <svg viewBox="{-F64(room) / 2.0} -100 {room} 100" width={room} height="100" aria-hidden="true">
    <LidShape lid={lid}/>
  </svg>
}
