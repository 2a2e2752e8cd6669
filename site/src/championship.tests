test "the records are those that a separate breadth-first search found" {
  expect fixtures.map(entry => Int(entry.round().record())) == [2, 3, 3, 4, 4, 5, 3, 4, 5, 6, 7, 8]
}

test "every caravan has been ordered a word that it doesn't start as" {
  round = fixtures[each(0..fixtures.size)].round()
  expect round.orders.is_all_words()
  for caravan in 0..round.start.caravan_count() {
    expect round.start.word(caravan) != round.orders.word(caravan)
  }
}
