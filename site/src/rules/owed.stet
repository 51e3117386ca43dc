// All that she owes a letter of yours. These are only for claims, and say again what answer.stet
// works out, so don't merge the two. `Writer.answer` claims four things: `is_in_character`,
// `adds_what_is_due`, `is_true_to_her_past` and `says_what_came_back`. Each is followed here by its
// parts.
import ./calendar { parting_year }
import ./facts { Fact, Openness, Topic }
import ./letter { Letter, Line }
import ./lid { Lid }
import ./life { Life }
import ./picture { Note, Picture }
import ./reply { Prompt, Remark, Reply }
import ./warmth { news_landing }

// What can be said of her answer from your parcel, her life that year, and what she last asked.
pub spec fn is_in_character(
  reply: Reply,
  letter: Letter,
  lid: Lid,
  life: Life,
  postscript: Topic?,
) -> Bool {
  is_truthful(reply, life, lid)
    and is_discreet(reply, letter)
    and reports_on_the_pot(reply, letter)
    and answers_each_line(reply, letter, life, postscript)
}

// She may hold things back, but she never lies.
spec fn is_truthful(reply: Reply, life: Life, lid: Lid) -> Bool {
  (every remark in reply.remarks { is_true_remark(remark, life) })
    and (reply.rim is none or reply.rim == life.rim)
    and (reply.seat is none or reply.seat == lid.seat_on(life.rim))
}

pub spec fn is_true_remark(remark: Remark, life: Life) -> Bool {
  match remark {
    :tells(fact, _) | :confirms(fact) | :revives(fact) => life.has(fact)
    :denies(fact) => not life.has(fact)
    else => true
  }
}

// She states nothing that she isn't open enough for, unless you said it first. The rules for each
// line and for what she adds imply this, but it stays as the harm that a slip in them mustn't do.
spec fn is_discreet(reply: Reply, letter: Letter) -> Bool {
  every remark in reply.remarks {
    if remark.stated() is some(fact) {
      reply.openness.reaches(fact.needs) or letter.lines.has(:assume(fact))
    }
  }
}

// She says how the lid sat unless she's closed. She measures her bowl if you ask about them, or if
// she names a kind that you didn't.
spec fn reports_on_the_pot(reply: Reply, letter: Letter) -> Bool {
  names_a_kind = any remark in reply.remarks {
    remark.stated() is some(fact) and fact.topic == :bowls and not letter.lines.has(:assume(fact))
  }

  (reply.seat is none) == (reply.openness == :closed)
    and (reply.rim is not none) == (letter.lines.has(:ask(:bowls)) or names_a_kind)
}

// Her remarks follow your lines in order, with one for each. So she answers every question that
// she's open enough for.
spec fn answers_each_line(reply: Reply, letter: Letter, life: Life, postscript: Topic?) -> Bool {
  reply.remarks.size >= letter.lines.size and every at, line in letter.lines {
    is_answer(reply.remarks[at], line, life, reply.openness, postscript)
  }
}

spec fn is_answer(
  remark: Remark,
  line: Line,
  life: Life,
  openness: Openness,
  postscript: Topic?,
) -> Bool {
  match line {
    :ask(topic) if openness.reaches(life.about(topic).needs) =>
      gives(remark, life.about(topic), :asked)
    :ask(topic) => remark == :evades(topic)
    :assume(fact) if life.has(fact) => gives(remark, fact, :guessed)
    :assume(_) | :share(_) | :recall(_) if openness == :closed => remark == :ignores
    :assume(fact) if openness.reaches(:warm) and openness.reaches(life.about(fact.topic).needs) =>
      gives(remark, life.about(fact.topic), :corrected)
    :assume(fact) => remark == :denies(fact)
    :share(_) | :recall(_) =>
      line.news() is some(news) and remark == :reacts(news_landing(news, life, postscript))
  }
}

// `is_true_to_her_past` says which of the three it is.
spec fn gives(remark: Remark, fact: Fact, prompt: Prompt) -> Bool {
  remark == :tells(fact, prompt) or remark == :confirms(fact) or remark == :revives(fact)
}

// After her answers she adds one thing at most, and just what's due.
pub spec fn adds_what_is_due(reply: Reply, letter: Letter, life: Life, told: Picture) -> Bool {
  count = letter.lines.size
  count <= reply.remarks.size <= count + 1
    and is_due(reply.remarks.get(count), reply.remarks[..count], letter, life, reply.openness, told)
}

// News that strikes a chord is answered in kind, if she has any to give. Failing that, when she's
// confiding, she tells you of whatever you've gone longest without hearing about.
pub spec fn is_due(
  extra: Remark?,
  answers: [Remark],
  letter: Letter,
  life: Life,
  openness: Openness,
  told: Picture,
) -> Bool {
  is_stirred = openness != :closed and any topic: Topic {
    chimes(letter, life, topic) and is_untold(life.about(topic), openness, told, answers)
  }

  is_moved = openness == :confiding
    and any topic: Topic { is_untold(life.about(topic), openness, told, answers) }

  if not is_stirred and not is_moved { return extra is none }
  some(:tells(fact, prompt)) = extra else return false
  if not is_untold(fact, openness, told, answers) { return false }
  if is_stirred {
    return prompt == :in_kind and chimes(letter, life, fact.topic)
  }

  prompt == :unasked and every topic: Topic {
    if is_untold(life.about(topic), openness, told, answers) {
      told.note(fact.topic).heard <= told.note(topic).heard
    }
  }
}

pub spec fn chimes(letter: Letter, life: Life, topic: Topic) -> Bool {
  any line in letter.lines {
    line.news() is some(news) and news.topic == topic and news.tone == life.about(topic).tone
  }
}

// She's open enough for it, it would be news to you, and this letter hasn't yet given it.
pub spec fn is_untold(fact: Fact, openness: Openness, told: Picture, answers: [Remark]) -> Bool {
  openness.reaches(fact.needs)
    and not told.believes(fact)
    and every remark in answers { remark.stated() != fact }
}

// She puts a fact as new, as still so or as so again, just as it stands with what she told you.
// `past` is her life in each year before this one.
pub spec fn is_true_to_her_past(reply: Reply, told: Picture, past: [Life]) -> Bool {
  every remark in reply.remarks {
    match remark {
      :tells(fact, _) => not told.believes(fact)
      :confirms(fact) => told.note(fact.topic).fact == fact and has_held(fact, told, past)
      :revives(fact) => told.note(fact.topic).fact == fact and not has_held(fact, told, past)
      else => true
    }
  }
}

// Whether it was true in each of those years, from the last in which she stated it.
spec fn has_held(fact: Fact, told: Picture, past: [Life]) -> Bool {
  every at in told.note(fact.topic).heard - parting_year..past.size { past[at].has(fact) }
}

// If your letter draws out a fact of your picture that has come back, she says that it has, even if
// you have it struck out.
pub spec fn says_what_came_back(
  reply: Reply,
  letter: Letter,
  life: Life,
  told: Picture,
  past: [Life],
) -> Bool {
  every topic: Topic {
    fact = told.note(topic).fact
    if life.has(fact)
        and draws_out(letter, fact, reply.openness)
        and not has_held(fact, told, past) {
      reply.remarks.has(:revives(fact))
    }
  }
}

// Whether your letter assumes the fact, or asks about it while she's open enough to say.
pub spec fn draws_out(letter: Letter, fact: Fact, openness: Openness) -> Bool {
  letter.lines.has(:assume(fact))
    or (letter.lines.has(:ask(fact.topic)) and openness.reaches(fact.needs))
}

// What those rules do for you. `Game.send` claims that each reply of hers meets these conditions.
pub proof fn puts_you_right(
  before: Picture,
  letter: Letter,
  lid: Lid,
  life: Life,
  postscript: Topic?,
  reply: Reply,
) {
  require is_truthful(reply, life, lid)
  require answers_each_line(reply, letter, life, postscript)
  require adds_what_is_due(reply, letter, life, before)

  spec after = before.after(reply)

  // Her letter never takes from you something that you have right.
  claim every fact: Fact {
    if life.has(fact) and before.believes(fact) { after.believes(fact) }
  }

  // Unless she's closed, she never leaves you believing something stale that you wrote.
  claim every line in letter.lines {
    if line is :assume(fact) and not life.has(fact) and reply.openness != :closed {
      not after.believes(fact)
    }
  }

  // When she's confiding, a picture that's out of date is put right somewhere, whatever you wrote.
  claim if reply.openness == :confiding
      and any topic: Topic { not before.believes(life.about(topic)) } {
    any remark in reply.remarks {
      remark.stated() is some(fact) and not before.believes(fact) and after.believes(fact)
    }
  }

  // Whatever she states is true, so no other remark of hers can displace it.
  prove every remark in reply.remarks {
    if remark.stated() is some(fact) { after.believes(fact) }
  }
}

// A fact that has come back takes the year of the letter that says so. `Game.send` leans on this.
pub proof fn dates_a_revival_afresh(
  told: Picture,
  reply: Reply,
  life: Life,
  lid: Lid,
  past: [Life],
) {
  require is_truthful(reply, life, lid) and is_true_to_her_past(reply, told, past)
  claim every topic: Topic {
    fact = told.note(topic).fact
    if reply.remarks.has(:revives(fact)) {
      told.after(reply).note(topic) == Note { fact, learned: reply.year, heard: reply.year }
    }
  }
}
