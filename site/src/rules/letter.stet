// A letter of yours, and how little fits in it.
import json { Json }
import ./facts { Fact, Tone, Topic }

pub const max_lines = 3
pub const max_questions = 2

// Something that has happened to you, and the part of her life that it touches.
pub data News { topic: Topic, tone: Tone }

pub type Line = ask(Topic) | assume(Fact) | share(News)

pub fn Line.is_question(self) -> Bool { self is :ask(_) }

// The part of her life that the line speaks of. A piece of news speaks of yours.
pub fn Line.subject(self) -> Topic? {
  match self {
    :ask(topic) => topic
    :assume(fact) => fact.topic
    :share(_) => none
  }
}

pub type Letter { pub readonly lines: List<Line> = [] }
  claim @lines.size <= max_lines
  claim @lines.count(line => line.is_question()) <= max_questions
  // allow(slow-guard): A letter has three lines at most.
  claim every later in 0..@lines.size {
    every earlier in 0..later { @lines[earlier].subject() != @lines[later].subject() }
  }

pub Letter is Json

pub fn Letter.blank() -> Letter { Letter {} }

pub fn Letter.question_count(self) -> Int { @lines.count(line => line.is_question()) }

// A new line takes the place of any on the same subject, so you can't both ask and assume a thing,
// or share two pieces of news.
fn Letter.lines_with(self, line: Line) -> List<Line> {
  @lines.filter(other => other.subject() != line.subject()) + [line]
}

pub fn Letter.has_room_for(self, line: Line) -> Bool {
  lines = @lines_with(line)
  lines.size <= max_lines and lines.count(each => each.is_question()) <= max_questions
}

// Strikes the line out if it's there, and otherwise writes it if there's room.
pub fn Letter.toggle(edit self, line: Line) {
  claim @lines.has(line) == (not old @lines.has(line) and old @has_room_for(line))
  claim every other in old @lines {
    if other.subject() != line.subject() { @lines.has(other) }
  }

  claim every other in @lines { other == line or old @lines.has(other) }

  if @lines.has(line) {
    @lines.retain(other => other != line)
  } else if @has_room_for(line) {
    @lines = @lines_with(line)
  }
}

// Writes as many of the lines as there's room for.
pub fn Letter.of(lines: [Line]) -> Letter {
  var letter = Letter.blank()
  for line in lines {
    if not letter.lines.has(line) { letter.toggle(line) }
  }

  letter
}
