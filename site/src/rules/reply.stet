// What a letter of hers says. It's all that you ever have to go on.
import ./calendar { Year }
import ./facts { Fact, Openness, Topic }
import ./lid { Seat }
import ./life { Width }
import ./warmth { Landing }

// Why she's telling you something new.
pub type Prompt = asked | guessed | corrected | in_kind | unasked

// She `confirms` a fact that has held since she last stated it, and `revives` one that is so again
// and hasn't been all along. She `reacts` to your news.
pub type Remark =
  | tells(fact: Fact, prompt: Prompt)
  | confirms(fact: Fact)
  | revives(fact: Fact)
  | denies(fact: Fact)
  | evades(topic: Topic)
  | reacts(landing: Landing)
  | ignores

// The fact that the remark gives as true, if there is one.
pub fn Remark.stated(self) -> Fact? {
  match self {
    :tells(fact, _) | :confirms(fact) | :revives(fact) => fact
    else => none
  }
}

// Your picture and the claims about it both go by `stated`, so it's pinned down here.
pub proof fn states_just_what_she_affirms(remark: Remark, fact: Fact) {
  claim (remark.stated() == fact)
    == (remark == :confirms(fact)
      or remark == :revives(fact)
      or any prompt: Prompt { remark == :tells(fact, prompt) })
  claim if remark.stated() == fact {
    every topic: Topic { remark.informs_on(topic) == (topic == fact.topic) }
  }
}

pub fn Remark.informs_on(self, topic: Topic) -> Bool {
  @stated() is some(fact) and fact.topic == topic
}

// Her `remarks` answer your lines in order, and any after those is her own. `seat` is how your lid
// sat and `rim` is the size of this year's bowl, where she says.
pub data Reply { year: Year, openness: Openness, remarks: List<Remark>, seat: Seat?, rim: Width? }

pub fn Reply.states(self, fact: Fact) -> Bool { @remarks.any(remark => remark.stated() == fact) }

pub fn Reply.stated_on(self, topic: Topic) -> Fact? {
  claim if result is some(fact) { fact.topic == topic and @states(fact) }
  claim if result is none {
    every remark in @remarks { not remark.informs_on(topic) }
  }

  remark = try @remarks.first_where(each => each.informs_on(topic))
  remark.stated()
}
