// Your picture of her. Its fields are private, and the only way to get a different one is `after`,
// which is given her letter and nothing else.
import ./calendar { Year, parting_year }
import ./facts { Fact, Topic, first_fact }
import ./life { Width, first_rim }
import ./reply { Reply }

// `heard` is the last year that she said it was so, and `denied` the year she said it no longer
// was.
pub data Note { fact: Fact, learned: Year, heard: Year, denied: Year? = none }

pub data Measure { rim: Width, learned: Year }

pub type Picture { notes: List<Note>, pub readonly measure: Measure }
  claim @notes.size == Topic.all.size
  claim every topic: Topic { @notes[Int(topic)].fact.topic == topic }

// What she told you in her first letter.
pub fn Picture.at_parting() -> Picture {
  claim every topic: Topic {
    result.note(topic) == fresh_note(first_fact(topic), parting_year)
  }

  claim result.measure == Measure { rim: first_rim, learned: parting_year }

  Picture {
    notes: Topic.all.map(topic => fresh_note(first_fact(topic), parting_year)),
    measure: Measure { rim: first_rim, learned: parting_year },
  }
}

fn fresh_note(fact: Fact, year: Year) -> Note { Note { fact, learned: year, heard: year } }

pub fn Picture.note(self, topic: Topic) -> Note { @notes[Int(topic)] }

pub fn Picture.believes(self, fact: Fact) -> Bool {
  claim result == any note in @notes { note.fact == fact and note.denied is none }

  @note(fact.topic).stands_for(fact)
}

fn Note.stands_for(self, fact: Fact) -> Bool { @fact == fact and @denied is none }

pub fn Picture.after(self, reply: Reply) -> Picture {
  claim every topic: Topic { follows(@note(topic), reply, result.note(topic)) }
  claim result.measure == match reply.rim {
    some(rim) => Measure { rim, learned: reply.year }
    none => @measure
  }

  Picture {
    notes: @notes.map(note => note.after(reply)),
    measure: reply.rim.map(rim => Measure { rim, learned: reply.year }) else @measure,
  }
}

// A note changes only as her letter says, takes in whatever it does say, and is dated by it. It
// keeps the year that you learned it only if she says that it's still so.
pub spec fn follows(before: Note, reply: Reply, after: Note) -> Bool {
  if reply.remarks.any(remark => remark.informs_on(before.fact.topic)) {
    is_old_news = after.fact == before.fact
      and before.denied is none
      and reply.remarks.has(:confirms(before.fact))
    reply.states(after.fact)
      and after.heard == reply.year
      and after.denied is none
      and after.learned == (if is_old_news { before.learned } else { reply.year })
  } else if reply.remarks.has(:denies(before.fact)) and before.denied is none {
    after == Note { ..before, denied: reply.year }
  } else {
    after == before
  }
}

fn Note.after(self, reply: Reply) -> Note {
  claim result.fact.topic == @fact.topic
  claim follows(self, reply, result)

  if reply.stated_on(@fact.topic) is some(fact) {
    if @stands_for(fact) and reply.remarks.has(:confirms(fact)) {
      return Note { ..self, heard: reply.year }
    }

    return fresh_note(fact, reply.year)
  }

  if reply.remarks.has(:denies(@fact)) { return Note { ..self, denied: @denied else reply.year } }
  self
}
