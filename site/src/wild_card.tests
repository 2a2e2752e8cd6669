import ./run

test "a wild card has the caravans that were asked for, takes some thought, and can be won" {
  (seed, caravans) = (each(0..20) * 5263, each(3, 4))
  drawn = draw(seed, caravans)
  expect drawn.start.caravan_count() == caravans and drawn.record() >= 3
  expect run.following(drawn, drawn.record_plan).is_won()
}

test "the seed decides the round" {
  expect draw(7, 3) == fixture(7, 3).round() and draw(7, 3) != draw(8, 3)
}
