// The words that name a topic in its label, and in your question about it.
table cues(topic: Topic) -> (Text, Text) {
  :bowls      => ("Bowls", "What bowls")
  :clay       => ("Clay", "What clay")
  :glaze      => ("Glaze", "glaze bucket")
  :house      => ("Home", "where you’re living")
  :heart      => ("Heart", "your heart")
  :young      => ("Children", "young ones")
  :looks      => ("Looks", "How do you look")
  :pots       => ("pots", "pots are for")
  :father     => ("Father", "Father")
  :homecoming => ("coming home", "come home")
}

test "a topic's label and its question name that topic and no other" {
  topic = each(Topic.all)
  expect Topic.all.filter(other => phrases(topic).label.contains(cues(other).0)) == [topic]
  expect Topic.all.filter(other => phrases(topic).question.contains(cues(other).1)) == [topic]
}
