// How Hester decides what to write back. owed.stet says what that has to come to.
import ./calendar { Year, parting_year }
import ./diary { News }
import ./facts { Fact, Openness, Topic }
import ./letter { Letter, Line }
import ./lid { Lid }
import ./life { Life }
import ./owed {
  adds_what_is_due, chimes, is_due, is_in_character, is_true_remark, is_true_to_her_past, is_untold,
  says_what_came_back,
}
import ./picture { Picture }
import ./reply { Prompt, Remark, Reply }
import ./warmth { news_landing }

// Hester as she sits down to write. She remembers what she has told you, which is your picture.
// `past` is her life in each year before this one, from the parting on, and `pending_postscript` is
// what her last letter asked about.
pub data Writer {
  year: Year,
  life: Life,
  past: [Life],
  openness: Openness,
  told: Picture,
  pending_postscript: Topic? = none,
}

pub fn Writer.answer(self, letter: Letter, lid: Lid) -> Reply {
  proved require every topic: Topic { @told.note(topic).heard - parting_year < @past.size }
  claim never panics
  claim result.year == @year and result.openness == @openness
  claim is_in_character(result, letter, lid, @life, @pending_postscript)
  claim adds_what_is_due(result, letter, @life, @told)
  claim is_true_to_her_past(result, @told, @past)
  claim says_what_came_back(result, letter, @life, @told, @past)

  var remarks = letter.lines.map(line => @remark_on(line))
  if @afterthought(letter, remarks) is some(extra) { remarks.push(extra) }
  gives_rim = letter.lines.has(:ask(:bowls)) or remarks.any(it => is_news_of_bowls(it, letter))
  Reply {
    year: @year,
    openness: @openness,
    remarks,
    seat: if @openness == :closed { none } else { lid.seat_on(@life.rim) },
    rim: if gives_rim { @life.rim } else { none },
  }
}

// A kind of bowl that you named yourself doesn't send her for the ruler.
fn is_news_of_bowls(remark: Remark, letter: Letter) -> Bool {
  remark.stated() is some(fact) and fact.topic == :bowls and not letter.lines.has(:assume(fact))
}

fn Writer.would_tell(self, topic: Topic) -> Bool { @openness.reaches(@life.about(topic).needs) }

fn Writer.remark_on(self, line: Line) -> Remark {
  match line {
    :ask(topic) => @reply_to_question(topic)
    :assume(fact) => @reply_to_assumption(fact)
    :share(_) | :recall(_) => @reply_to_news(line.news() else panic("both of those are news"))
  }
}

fn Writer.reply_to_news(self, news: News) -> Remark {
  if @openness == :closed { return :ignores }
  :reacts(news_landing(news, @life, @pending_postscript))
}

fn Writer.reply_to_question(self, topic: Topic) -> Remark {
  if not @would_tell(topic) { return :evades(topic) }
  @affirm(@life.about(topic), :asked)
}

// The cooler she is, the less trouble she takes to put you right.
fn Writer.reply_to_assumption(self, fact: Fact) -> Remark {
  if @life.has(fact) { return @affirm(fact, :guessed) }
  if @openness == :closed { return :ignores }
  if @openness == :guarded or not @would_tell(fact.topic) { return :denies(fact) }
  @affirm(@life.about(fact.topic), :corrected)
}

// How she puts a fact that's true this year, given what she last told you on its topic.
fn Writer.affirm(self, fact: Fact, prompt: Prompt) -> Remark {
  if @told.note(fact.topic).fact != fact { return :tells(fact, prompt) }
  if @has_held(fact) { :confirms(fact) } else { :revives(fact) }
}

// Whether a fact in your picture has been true in each year since she last stated it.
fn Writer.has_held(self, fact: Fact) -> Bool {
  require @told.note(fact.topic).heard - parting_year <= @past.size
  claim never panics

  @past[@told.note(fact.topic).heard - parting_year..].all(life => life.has(fact))
}

// She adds one thing that you didn't ask, if your news struck a chord or she's confiding anyway.
fn Writer.afterthought(self, letter: Letter, so_far: [Remark]) -> Remark? {
  proved require every remark in so_far { is_true_remark(remark, @life) }
  claim if result is some(remark) {
    remark is :tells(fact, _)
      and @life.has(fact)
      and @openness.reaches(fact.needs)
      and not @told.believes(fact)
  }

  claim is_due(result, so_far, letter, @life, @openness, @told)

  untold = Topic.all.filter(topic => @has_news_of(topic, so_far))
  if untold.first_where(topic => @is_stirred(letter, topic)) is some(topic) {
    return :tells(@life.about(topic), :in_kind)
  }

  if @openness != :confiding { return none }
  stalest = try untold.min_by(topic => @told.note(topic).heard)
  :tells(@life.about(stalest), :unasked)
}

fn Writer.has_news_of(self, topic: Topic, so_far: [Remark]) -> Bool {
  proved require every remark in so_far { is_true_remark(remark, @life) }
  claim result == is_untold(@life.about(topic), @openness, @told, so_far)

  @would_tell(topic)
    and not @told.believes(@life.about(topic))
    and not so_far.any(remark => remark.informs_on(topic))
}

fn Writer.is_stirred(self, letter: Letter, topic: Topic) -> Bool {
  claim result == (@openness != :closed and chimes(letter, @life, topic))

  tone = @life.about(topic).tone
  @openness != :closed
    and letter.lines.any(
      line => line.news() is some(news) and news.topic == topic and news.tone == tone
    )
}
