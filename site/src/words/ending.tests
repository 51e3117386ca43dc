test "the more open she is, the further she comes to meet you" {
  expect welcome(:closed).starts_with("Nobody meets") and welcome(:guarded).contains("bus stop")
  expect welcome(:warm).contains("at the airport") and welcome(:confiding).contains("the barrier")
}

test "the visit's title and its story agree on how well you knew her" {
  right = each(0..=10)
  (in_title, in_story) = [
    ("A stranger", "You look past her"),
    ("used to know", "in patches"),
    ("Near enough", "very nearly"),
    ("same room", "almost nothing to catch up on"),
  ][right / 3]
  expect title(right).contains(in_title) and recognition(right).contains(in_story)
}
