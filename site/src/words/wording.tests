test "no two facts are put in the same words" {
  all = Fact.all.map(wording)
  expect Set.of(all.map(words => Text(words.summary))).size == all.size
  expect Set.of(all.map(words => Text(words.assumed))).size == all.size
  expect Set.of(all.map(words => Text(words.news))).size == all.size
}

test "her words for a fact that has come back say so, and not that it went on" {
  for fact in Fact.all {
    words = wording(fact).again.lower_ascii()
    expect words.contains("again") or words.contains("back")
    expect not ["still", "same", "as ever", "as before"].any(word => words.contains(word))
  }
}
