test "no two facts are put in the same words" {
  all = Fact.all.map(wording)
  expect Set.of(all.map(words => Text(words.summary))).size == all.size
  expect Set.of(all.map(words => Text(words.assumed))).size == all.size
  expect Set.of(all.map(words => Text(words.news))).size == all.size
}
