import ./reader { meanings }

// The words that name a topic in its label, and in your question about it.
table cues(topic: Topic) -> (Text, Text) {
  :bowls      => ("Bowls", "What bowls")
  :clay       => ("Clay", "What clay")
  :glaze      => ("Glaze", "glaze bucket")
  :house      => ("Home", "where you’re living")
  :heart      => ("Heart", "your heart")
  :young      => ("Children", "young ones")
  :looks      => ("Looks", "How do you look")
  :pots       => ("pots", "pots are for")
  :father     => ("Father", "Father")
  :homecoming => ("coming home", "come home")
}

test "a topic's label and its question name that topic and no other" {
  topic = each(Topic.all)
  expect Topic.all.filter(other => phrases(topic).label.contains(cues(other).0)) == [topic]
  expect Topic.all.filter(other => phrases(topic).question.contains(cues(other).1)) == [topic]
}

// The word by which you can tell what she's asking about.
table keyword(topic: Topic) -> Text {
  :bowls      => "bowls"
  :clay       => "clay"
  :glaze      => "glaze"
  :house      => "house"
  :heart      => "heart"
  :young      => "children"
  :looks      => "look"
  :pots       => "pots"
  :father     => "Father"
  :homecoming => "home"
}

test "each of her questions names its subject and no other, and says nothing of her life" {
  topic = each(Topic.all)
  for words in enquiries(topic) {
    expect Topic.all.filter(other => words.contains(keyword(other))) == [topic]
    expect meanings(words).is_empty()
  }
}
