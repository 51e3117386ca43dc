import ../words/wording { plainly_again, wording }

test "a fact only turns into a different fact of the same topic" {
  for fact in Fact.all {
    expect successors(fact).all(next => next.topic == fact.topic and next != fact)
  }
}

fn can_come_back(fact: Fact) -> Bool {
  var later = Set.of(successors(fact))
  for _ in Fact.all {
    for next in Fact.all.filter(it => later.has(it)).flat_map(successors) { later.add(next) }
  }

  later.has(fact)
}

test "just the facts that can come back have words of their own for it" {
  expect Fact.all.filter(can_come_back)
    == Fact.all.filter(fact => wording(fact).again != plainly_again)
}

test "every fact turns up in some life" {
  stories = List.filled_by(60, seed => life_story(seed))
  for fact in Fact.all {
    expect stories.any(story => story.any(life => life.has(fact)))
  }
}

test "every part of her life changes at least twice" (seed: Int) {
  story = life_story(seed)
  for topic in Topic.all {
    var changes = 0
    for at in 1..story.size {
      if story[at].about(topic) != story[at - 1].about(topic) { changes += 1 }
    }

    expect changes >= 2
  }
}

test "she has grown old by the visit" (seed: Int) {
  expect life_story(seed)[letter_count].about(:looks) is :grey | :white
}

test "a rim creeps by at most a step, until she takes up another kind of bowl" (seed: Int) {
  story = life_story(seed)
  for at in 1..story.size {
    (before, after) = (story[at - 1], story[at])
    expect after.rim % 5 == 0
    if before.about(:bowls) == after.about(:bowls) { expect (after.rim - before.rim).abs() <= 5 }
  }
}

test "the seed decides her life" {
  expect life_story(7) == life_story(7)
  expect life_story(7) != life_story(8)
}
