// How well your letters fit her life, and how open that leaves her.
import ./facts { Openness }
import ./letter { Letter, Line, News }
import ./life { Life }

// She goes by this many letters, counting the one that she's answering.
pub const memory = 3

// Until there are that many, the goodbye on the quay counts for this much in place of each.
const parting_fit = 2

// What one line does to her.
pub table Landing | fit: Int {
  recognised      | 3
  chimed          | 2
  repeated        | 1
  asked           | 0
  heard           | 0
  stung           | -2
  outdated        | -4
}

// `earlier` holds the other letters that she remembers.
pub fn landing(line: Line, life: Life, earlier: [Letter]) -> Landing {
  // Writing to who she used to be always costs you, and writing to who she is never does.
  claim if line is :assume(fact) {
    if life.about(fact.topic) == fact { result.fit > 0 } else { result == :outdated }
  }

  claim if line is :ask(_) { result.fit == 0 }

  match line {
    :ask(_) => :asked
    :assume(fact) if not life.has(fact) => :outdated
    :assume(_) if earlier.any(letter => letter.lines.has(line)) => :repeated
    :assume(_) => :recognised
    :share(news) => news_landing(news, life)
  }
}

// Joy meets joy and trouble meets trouble, but your good luck hurts where hers is bad.
pub fn news_landing(news: News, life: Life) -> Landing {
  if news.tone == life.about(news.topic).tone { return :chimed }
  if news.tone == :glad { :stung } else { :heard }
}

pub fn letter_fit(letter: Letter, life: Life, earlier: [Letter]) -> Int {
  // Questions alone earn nothing, and a letter that's only for her old self always costs you.
  claim if letter.lines.all(line => line.is_question()) { result == 0 }
  claim if letter.lines.size > 0
      and letter.lines.all(line => line is :assume(fact) and not life.has(fact)) {
    result < 0
  }

  letter.lines.sum(line => landing(line, life, earlier).fit)
}

// `fits` has the fit of every letter so far, from the first.
pub fn openness(fits: [Int]) -> Openness {
  openness_at(fit_before(fits, 1) + fit_before(fits, 2) + fit_before(fits, 3))
}

fn fit_before(fits: [Int], back: Int) -> Int {
  if back <= fits.size { fits[fits.size - back] } else { parting_fit }
}

fn openness_at(total: Int) -> Openness {
  if total >= 10 { return :confiding }
  if total >= 3 { return :warm }
  if total >= -2 { :guarded } else { :closed }
}

// Only the last three letters count, and fitting better never makes her less open. So she holds no
// grudge, and gives no credit, for anything older.
pub proof fn goes_by_recent_letters(better: [Int], worse: [Int]) {
  require better.size >= memory and worse.size >= memory
  require every back in 1..=memory { better[better.size - back] >= worse[worse.size - back] }
  claim openness(better).reaches(openness(worse))
}

// Three letters running that each cost you something close her, however warm she was.
pub proof fn grows_guarded(fits: [Int]) {
  require fits.size >= memory
  require every back in 1..=memory { fits[fits.size - back] < 0 }
  claim openness(fits) == :closed
}

// Three letters running that each fit at all win her back, however cold she was.
pub proof fn can_be_won_back(fits: [Int]) {
  require fits.size >= memory
  require every back in 1..=memory { fits[fits.size - back] > 0 }
  claim openness(fits).reaches(:warm)
}
