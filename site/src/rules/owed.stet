// What she owes each letter of yours. These are only for claims, and say again what answer.stet
// works out, so don't merge the two.
import ./answer { is_truthful }
import ./facts { Fact, Openness, Topic }
import ./letter { Letter, Line }
import ./lid { Lid }
import ./life { Life }
import ./picture { Picture }
import ./reply { Prompt, Remark, Reply }
import ./warmth { news_landing }

// Her remarks follow your lines in order, with one for each.
pub spec fn answers_each_line(
  reply: Reply,
  letter: Letter,
  life: Life,
  postscript: Topic?,
) -> Bool {
  reply.remarks.size >= letter.lines.size and every at, line in letter.lines {
    is_answer(reply.remarks[at], line, life, reply.openness, postscript)
  }
}

spec fn is_answer(
  remark: Remark,
  line: Line,
  life: Life,
  openness: Openness,
  postscript: Topic?,
) -> Bool {
  match line {
    :ask(topic) if openness.reaches(life.about(topic).needs) =>
      gives(remark, life.about(topic), :asked)
    :ask(topic) => remark == :evades(topic)
    :assume(fact) if life.has(fact) => gives(remark, fact, :guessed)
    :assume(_) | :share(_) | :recall(_) if openness == :closed => remark == :ignores
    :assume(fact) if openness.reaches(:warm) and openness.reaches(life.about(fact.topic).needs) =>
      gives(remark, life.about(fact.topic), :corrected)
    :assume(fact) => remark == :denies(fact)
    :share(_) | :recall(_) =>
      line.news() is some(news) and remark == :reacts(news_landing(news, life, postscript))
  }
}

// `is_true_to_her_past` says which of the three it is.
spec fn gives(remark: Remark, fact: Fact, prompt: Prompt) -> Bool {
  remark == :tells(fact, prompt) or remark == :confirms(fact) or remark == :revives(fact)
}

// After her answers she adds one thing at most, and just what's due.
pub spec fn adds_what_is_due(reply: Reply, letter: Letter, life: Life, told: Picture) -> Bool {
  count = letter.lines.size
  count <= reply.remarks.size <= count + 1
    and is_due(reply.remarks.get(count), reply.remarks[..count], letter, life, reply.openness, told)
}

// News that strikes a chord is answered in kind, if she has any to give. Failing that, when she's
// confiding, she tells you of whatever you've gone longest without hearing about.
pub spec fn is_due(
  extra: Remark?,
  answers: [Remark],
  letter: Letter,
  life: Life,
  openness: Openness,
  told: Picture,
) -> Bool {
  is_stirred = openness != :closed and any topic: Topic {
    chimes(letter, life, topic) and is_untold(life.about(topic), openness, told, answers)
  }

  is_moved = openness == :confiding
    and any topic: Topic { is_untold(life.about(topic), openness, told, answers) }

  if not is_stirred and not is_moved { return extra is none }
  some(:tells(fact, prompt)) = extra else return false
  if not is_untold(fact, openness, told, answers) { return false }
  if is_stirred {
    return prompt == :in_kind and chimes(letter, life, fact.topic)
  }

  prompt == :unasked and every topic: Topic {
    if is_untold(life.about(topic), openness, told, answers) {
      told.note(fact.topic).heard <= told.note(topic).heard
    }
  }
}

pub spec fn chimes(letter: Letter, life: Life, topic: Topic) -> Bool {
  any line in letter.lines {
    line.news() is some(news) and news.topic == topic and news.tone == life.about(topic).tone
  }
}

// She's open enough for it, it would be news to you, and this letter hasn't yet given it.
pub spec fn is_untold(fact: Fact, openness: Openness, told: Picture, answers: [Remark]) -> Bool {
  openness.reaches(fact.needs)
    and not told.believes(fact)
    and every remark in answers { remark.stated() != fact }
}

// She says how the lid sat unless she's closed. She measures her bowl if you ask about them, or if
// she names a kind that you didn't.
pub spec fn reports_on_the_pot(reply: Reply, letter: Letter) -> Bool {
  names_a_kind = any remark in reply.remarks {
    remark.stated() is some(fact) and fact.topic == :bowls and not letter.lines.has(:assume(fact))
  }

  (reply.seat is none) == (reply.openness == :closed)
    and (reply.rim is not none) == (letter.lines.has(:ask(:bowls)) or names_a_kind)
}

// What those rules do for you. `Game.send` claims that each reply of hers meets these conditions.
pub proof fn puts_you_right(
  before: Picture,
  letter: Letter,
  lid: Lid,
  life: Life,
  postscript: Topic?,
  reply: Reply,
) {
  require is_truthful(reply, life, lid)
  require answers_each_line(reply, letter, life, postscript)
  require adds_what_is_due(reply, letter, life, before)

  spec after = before.after(reply)

  // Her letter never takes from you something that you have right.
  claim every fact: Fact {
    if life.has(fact) and before.believes(fact) { after.believes(fact) }
  }

  // Unless she's closed, she never leaves you believing something stale that you wrote.
  claim every line in letter.lines {
    if line is :assume(fact) and not life.has(fact) and reply.openness != :closed {
      not after.believes(fact)
    }
  }

  // When she's confiding, a picture that's out of date is put right somewhere, whatever you wrote.
  claim if reply.openness == :confiding
      and any topic: Topic { not before.believes(life.about(topic)) } {
    any remark in reply.remarks {
      remark.stated() is some(fact) and not before.believes(fact) and after.believes(fact)
    }
  }

  // Whatever she states is true, so no other remark of hers can displace it.
  prove every remark in reply.remarks {
    if remark.stated() is some(fact) { after.believes(fact) }
  }
}
