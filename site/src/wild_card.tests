import ./run

test "a wild card has the caravans that were asked for, takes some thought, and can be won" {
  (seed, caravans) = (each(0..20) * 5263, each(3, 4))
  drawn = draw(seed, caravans)
  expect drawn.start.caravan_count() == caravans and drawn.record() >= caravans
  named = (drawn.start.letters + drawn.orders.letters).chunks(4).map(word => word.utf8_lossy())
  expect Set.of(named).size == 2 * caravans
  expect run.following(drawn, drawn.record_plan).is_won()
}

test "the seed decides the round" {
  expect draw(7, 3) == fixture(7, 3).round() and draw(7, 3) != draw(8, 3)
}

// A saved run has only its seed, so a change to these would resume it in some other round.
test "a seed goes on giving the same words" {
  (three, four) = (draw(7, 3), draw(7, 4))
  expect three.start == Field("POST LAND PREP") and three.orders == Field("PAST REND PLOP")
  expect four.start == Field("DANK NOSE INTO WANT") and four.orders == Field("TANK SANE ONTO WIND")
}
