test "the visit's word for a lid is how it sits" {
  expect Seat.all.map(seat => Text(seat_words(seat).verb))
    == ["falls in", "rattles", "fits", "overhangs", "swamps it"]
}
