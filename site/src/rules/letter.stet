// A letter of yours, and how little fits in it.
import json { Json }
import ./diary { News, Piece }
import ./facts { Fact, Topic }

pub const max_lines = 3
pub const max_questions = 2

// You `share` this year's news, and `recall` an earlier year's as a page of your diary.
pub type Line = ask(Topic) | assume(Fact) | share(News) | recall(Piece)

// The line that tells her this piece, in a letter that's sent in that year.
pub fn Line.telling(piece: Piece, sent_in: Int) -> Line {
  if piece.year < sent_in { :recall(piece) } else { :share(piece.news()) }
}

pub fn Line.news(self) -> News? {
  match self {
    :ask(_) | :assume(_) => none
    :share(news) => news
    :recall(page) => page.news()
  }
}

pub fn Line.is_question(self) -> Bool { self is :ask(_) }

// The part of her life that the line speaks of. A piece of news speaks of yours.
pub fn Line.subject(self) -> Topic? {
  match self {
    :ask(topic) => topic
    :assume(fact) => fact.topic
    :share(_) | :recall(_) => none
  }
}

pub type Letter { pub readonly lines: List<Line> = [] }
  claim @lines.size <= max_lines
  claim @lines.count(line => line.is_question()) <= max_questions
  // allow(slow-guard): A letter has three lines at most.
  claim every later in 0..@lines.size {
    every earlier in 0..later { @lines[earlier].subject() != @lines[later].subject() }
  }

pub Letter is Json

// This has README.md's own numbers, and none of the constants or helpers that the code goes by.
pub proof fn has_little_room(letter: Letter) {
  claim letter.lines.size <= 3
  claim letter.lines.count(line => line is :ask(_)) <= 2
  claim letter.lines.count(line => line is :share(_) | :recall(_)) <= 1
  claim every later in 0..letter.lines.size {
    every earlier in 0..later { not are_rivals(letter.lines[earlier], letter.lines[later]) }
  }
}

// Whether the lines are about the same part of her life, or are both news of yours.
spec fn are_rivals(one: Line, other: Line) -> Bool {
  match (one, other) {
    (:ask(a), :ask(b)) => a == b
    (:ask(topic), :assume(fact)) | (:assume(fact), :ask(topic)) => fact.topic == topic
    (:assume(a), :assume(b)) => a.topic == b.topic
    (:share(_) | :recall(_), :share(_) | :recall(_)) => true
    else => false
  }
}

pub fn Letter.blank() -> Letter { Letter {} }

// Whether the letter tells her this piece of your news, if it's sent in that year.
pub fn Letter.tells(self, piece: Piece, sent_in: Int) -> Bool {
  // The claims on what she knows all go by this, so it's pinned down here.
  claim result == any line in @lines {
    match line {
      :ask(_) | :assume(_) => false
      :share(news) => piece.year == sent_in and piece.tone == news.tone
      :recall(page) => page == piece
    }
  }

  @lines.has(:recall(piece))
    or (piece.year == sent_in
      and @lines.any(line => line is :share(news) and news.tone == piece.tone))
}

pub fn Letter.question_count(self) -> Int { @lines.count(line => line.is_question()) }

// A new line takes the place of any on the same subject, so you can't both ask and assume a thing,
// or share two pieces of news.
fn Letter.lines_with(self, line: Line) -> List<Line> {
  @lines.filter(other => other.subject() != line.subject()) + [line]
}

pub fn Letter.has_room_for(self, line: Line) -> Bool {
  // A line is refused only as a fourth line or a third question.
  spec kept = @lines.filter(other => not are_rivals(other, line))
  claim result
    == (kept.size < 3 and (line is not :ask(_) or kept.count(other => other is :ask(_)) < 2))

  lines = @lines_with(line)
  lines.size <= max_lines and lines.count(each => each.is_question()) <= max_questions
}

// Strikes the line out if it's there, and otherwise writes it if there's room.
pub fn Letter.toggle(edit self, line: Line) {
  claim @lines.has(line) == (not old @lines.has(line) and old @has_room_for(line))
  claim every other in old @lines {
    if not are_rivals(other, line) { @lines.has(other) }
  }

  claim if not old @lines.has(line) and not old @has_room_for(line) { identical(self, old self) }

  claim every other in @lines { other == line or old @lines.has(other) }

  if @lines.has(line) {
    @lines.retain(other => other != line)
  } else if @has_room_for(line) {
    @lines = @lines_with(line)
  }
}

// Writes as many of the lines as there's room for.
pub fn Letter.of(lines: [Line]) -> Letter {
  var letter = Letter.blank()
  for line in lines {
    if not letter.lines.has(line) { letter.toggle(line) }
  }

  letter
}
