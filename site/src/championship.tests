test "the records are those that a separate breadth-first search found" {
  expect fixtures.map(entry => Int(entry.round().record())) == [2, 3, 3, 4, 4, 5, 3, 4, 5, 6, 7, 8]
}

test "every caravan has been ordered a word that it doesn't start as" {
  round = fixtures[each(0..fixtures.size)].round()
  expect round.orders.is_all_words()
  for caravan in 0..round.start.caravan_count() {
    expect round.start.word(caravan) != round.orders.word(caravan)
  }
}

test "a fixture whose record is too low or too high can't be played" {
  expect Fixture { ..fixtures[1], record: each(2, 4) }.solve_again() is none
}

// The medals are saved by venue, so renaming one would take its medal from everyone who has it.
test "the venues keep their names, and no two share one" {
  venues = fixtures.map(entry => entry.venue)
  expect Set.of(venues).size == venues.size
  expect venues.join("; ")
    == "The Salt Mine Gate; Beadmakers' Ridge; Hitchhiker's Hollow; The Moonlit Pan; Three Wells;"
      + " The Long Mirage; Four Winds Junction; The Last Puddle; Lion's Back; The Singing Sands;"
      + " Lone Palm Pass; The Grand Bazaar"
}
