// How well your letters fit her life, and how open that leaves her.
import ./diary { News }
import ./facts { Openness, Topic }
import ./letter { Letter, Line }
import ./life { Life }

// She goes by this many letters, counting the one that she's answering.
pub const memory = 3

// Until there are that many, the goodbye on the quay counts for this much in place of each.
const parting_score = 2

// What a whole letter is worth, from three stale assumptions to three true ones.
pub type Score = Int where -12 <= it <= 9

// What one line does to her.
pub table Landing | score: Int {
  recognised      | 3
  answered        | 3
  chimed          | 2
  repeated        | 1
  asked           | 0
  heard           | 0
  stung           | -2
  outdated        | -4
}

// `earlier` holds the other letters that she remembers, and `postscript` is what her last letter
// asked about.
pub fn landing(line: Line, life: Life, earlier: [Letter], postscript: Topic?) -> Landing {
  claim result.score == worth(line, life, earlier, postscript)

  if line.news() is some(news) { return news_landing(news, life, postscript) }
  :assume(fact) = line else return :asked
  if not life.has(fact) { return :outdated }
  if earlier.any(letter => letter.lines.has(line)) { :repeated } else { :recognised }
}

// What README.md says that a line is worth.
pub spec fn worth(line: Line, life: Life, earlier: [Letter], postscript: Topic?) -> Int {
  match line {
    :ask(_) => 0
    :assume(fact) if life.about(fact.topic) != fact => -4
    :assume(_) => if any letter in earlier { letter.lines.has(line) } { 1 } else { 3 }
    :share(news) => news_worth(news, life, postscript)
    :recall(page) => news_worth(page.news(), life, postscript)
  }
}

spec fn news_worth(news: News, life: Life, postscript: Topic?) -> Int {
  is_answer = postscript == news.topic
  match (news.tone, life.about(news.topic).tone) {
    (:glad, :glad) | (:sore, :sore) => if is_answer { 3 } else { 2 }
    (:glad, :sore) => if is_answer { 0 } else { -2 }
    (:sore, :glad) => 0
  }
}

// Joy meets joy and trouble meets trouble, but your good luck hurts where hers is bad, unless
// she asked for it.
pub fn news_landing(news: News, life: Life, postscript: Topic?) -> Landing {
  spec hers = life.about(news.topic).tone
  claim result is :answered | :chimed | :stung | :heard
  claim (result == :answered) == (news.tone == hers and postscript == news.topic)
  claim (result == :chimed) == (news.tone == hers and postscript != news.topic)
  claim (result == :stung) == (news.tone == :glad and hers == :sore and postscript != news.topic)

  is_chord = news.tone == life.about(news.topic).tone
  if postscript == news.topic {
    return if is_chord { :answered } else { :heard }
  }

  if is_chord { return :chimed }
  if news.tone == :glad { :stung } else { :heard }
}

pub fn letter_score(letter: Letter, life: Life, earlier: [Letter], postscript: Topic?) -> Score {
  claim never panics
  claim result == letter.lines.sum(line => worth(line, life, earlier, postscript))

  // Questions alone earn nothing, and a letter that's only for her old self always costs you.
  claim if letter.lines.all(line => line.is_question()) { result == 0 }
  claim if letter.lines.size > 0
      and letter.lines.all(line => line is :assume(fact) and not life.has(fact)) {
    result < 0
  }

  // However it's mixed, a letter never costs you unless it's stale somewhere or its news hurts, and
  // one stale line takes two others to make up for.
  spec stale = letter.lines.count(line => line is :assume(fact) and not life.has(fact))
  spec hurts = letter.lines.any(
    line => line.news() is some(news) and news_landing(news, life, postscript) == :stung
  )
  claim if stale == 0 and not hurts { result >= 0 }
  claim if stale > 0 and letter.lines.size - stale < 2 { result < 0 }

  letter.lines.sum(line => landing(line, life, earlier, postscript).score)
}

// Whatever you write, it's never the worse for her having asked, and an answer never costs you.
pub proof fn asking_does_no_harm(line: Line, life: Life, earlier: [Letter], topic: Topic) {
  spec score = landing(line, life, earlier, topic).score
  claim score >= landing(line, life, earlier, none).score
  claim if line.news() is some(news) and news.topic == topic { score >= 0 }
}

// `scores` has the score of every letter so far, from the first.
pub fn openness(scores: [Score]) -> Openness {
  claim never panics

  // These are README.md's own numbers.
  spec total = recent_score(scores, 1) + recent_score(scores, 2) + recent_score(scores, 3)
  claim (result == :closed) == (total < -2)
  claim (result == :guarded) == (-2 <= total < 3)
  claim (result == :warm) == (3 <= total < 10)
  claim (result == :confiding) == (total >= 10)

  openness_at(score_before(scores, 1) + score_before(scores, 2) + score_before(scores, 3))
}

// The latest letter is 1 back. The parting counts 2 in place of one that you haven't yet written.
spec fn recent_score(scores: [Score], back: Int) -> Int { scores.get(scores.size - back) else 2 }

fn score_before(scores: [Score], back: Int) -> Int {
  if back <= scores.size { scores[scores.size - back] } else { parting_score }
}

fn openness_at(total: Int) -> Openness {
  if total >= 10 { return :confiding }
  if total >= 3 { return :warm }
  if total >= -2 { :guarded } else { :closed }
}

// Only the last three letters count, and a better score never makes her less open. So she holds no
// grudge, and gives no credit, for anything older. This holds from the first letter on.
pub proof fn goes_by_recent_letters(better: [Score], worse: [Score]) {
  require every back in 1..=3 { recent_score(better, back) >= recent_score(worse, back) }
  claim openness(better).reaches(openness(worse))
}

// Three letters running that each cost you something close her, however warm she was.
pub proof fn grows_guarded(scores: [Score]) {
  require scores.size >= 3
  require every back in 1..=3 { scores[scores.size - back] < 0 }
  claim openness(scores) == :closed
}

// Three letters running that each score above 0 win her back, however cold she was. Before there
// are three, she's warm if they all do.
pub proof fn can_be_won_back(scores: [Score]) {
  require every back in 1..=min(3, scores.size) { scores[scores.size - back] > 0 }
  claim openness(scores).reaches(:warm)
}

// She never closes to you while none of your last three letters has cost you anything.
pub proof fn closes_only_for_a_reason(scores: [Score]) {
  require every back in 1..=min(3, scores.size) { scores[scores.size - back] >= 0 }
  claim openness(scores) != :closed
}
