import ./reader { meanings }

// The words that name a topic in its label, and in your question about it.
table cues(topic: Topic) -> (Text, Text) {
  :bowls      => ("Bowls", "What bowls")
  :clay       => ("Clay", "What clay")
  :glaze      => ("Glaze", "glaze bucket")
  :house      => ("Home", "where you’re living")
  :heart      => ("Heart", "your heart")
  :young      => ("Children", "young ones")
  :looks      => ("Looks", "How do you look")
  :pots       => ("pots", "pots are for")
  :father     => ("Father", "Father")
  :homecoming => ("coming home", "come home")
}

test "a topic's label and its question name that topic and no other" {
  topic = each(Topic.all)
  expect Topic.all.filter(other => phrases(topic).label.contains(cues(other).0)) == [topic]
  expect Topic.all.filter(other => phrases(topic).question.contains(cues(other).1)) == [topic]
}

// The word by which you can tell what she's asking about.
table keyword(topic: Topic) -> Text {
  :bowls      => "bowls"
  :clay       => "clay"
  :glaze      => "glaze"
  :house      => "house"
  :heart      => "heart"
  :young      => "children"
  :looks      => "look"
  :pots       => "pots"
  :father     => "Father"
  :homecoming => "home"
}

test "each of her postscripts names its subject and no other, and says nothing of her life" {
  topic = each(Topic.all)
  for words in postscript_wordings(topic) {
    expect Topic.all.filter(other => words.contains(keyword(other))) == [topic]
    expect meanings(words).is_empty()
  }
}

// The ways of saying that a thing's time has passed.
const datings: List<Text> = ["out of date", "earlier", "left off", "now", "sent on"]

// Besides those, a denial has only these: words for the post, for doing or thinking a thing, and
// small words. Add none that judges, shows a feeling, or names someone or something in her life.
const neutral_words = """
  answer letter parcel picture postmark
  going live look making say think told use
  about an are as at by coming did don’t i i’ve is it me might of that the there those to was what
  you your
  """

fn only_dates(denial: Str, topic: Topic) -> Bool {
  var text = denial.lower_ascii()
  for mark in [".", ",", "?"] { text = text.replace(mark, " ") }
  if not datings.any(dating => text.contains(" {dating} ")) { return false }
  for dating in datings { text = text.replace(" {dating} ", " ") }

  // She may name the subject, unless it's children, since she may have none.
  subject = if topic == :young { Text("") } else { keyword(topic).lower_ascii() }
  text.words().list().all(word => word == subject or neutral_words.words().list().has(word))
}

test "a denial says that your line is out of date, and no more" {
  expect Topic.all.filter(topic => not only_dates(phrases(topic).denial, topic)) == []
}
