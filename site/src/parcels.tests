// The parcels that tests send.
import ./rules/facts { Topic }
import ./rules/game { Parcel }
import ./rules/letter { Letter, Line }
import ./rules/lid { Lid }

pub fn parcel(lines: [Line], lid: Lid = Lid {}) -> Parcel {
  Parcel { letter: Letter.of(lines), lid }
}

// A parcel for each of these years, whose letter only asks about the one subject. Such a letter is
// worth nothing, so tests pass the years with them.
pub fn asking(topic: Topic, from: Int, to: Int, lid: Lid = Lid {}) -> List<Parcel> {
  List.filled(to - from + 1, parcel([:ask(topic)], lid: lid))
}
