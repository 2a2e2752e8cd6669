// A round is a puzzle together with its record.
import ./field { Crossing, Field }
import ./solver

// No round has a longer record than this, since the search gets slow as it gets deep.
pub const longest_record = 8

// Only `solve` can make one, so these claims hold for any round that the page shows.
pub type Round {
  pub readonly start: Field,
  pub readonly orders: Field,
  pub readonly record_plan: List<Crossing>,
}
  claim @start.is_all_words() and @orders.is_all_words()
  claim is_permutation(@orders.letters, @start.letters)
  claim solver.wins(@start, @orders, @record_plan)
  claim solver.needs_more_than(@start, @orders, @record_plan.size - 1)

// Returns none unless the caravans start as words and can be brought home within `limit` crossings.
pub fn solve(start: Field, orders: Field, limit: Size) -> Round? {
  claim match result {
    some(round) => round.start == start and round.orders == orders
    none => not start.is_all_words() or solver.needs_more_than(start, orders, limit)
  }

  if not start.is_all_words() { return none }
  record_plan = try solver.shortest_plan(start, orders, limit)
  proof keeps_words_and_letters(start, orders, record_plan)
  Round { start, orders, record_plan }
}

// The number that the page announces. Some plan wins in that many crossings, and none in fewer.
pub fn Round.record(self) -> Size {
  claim solver.wins(@start, @orders, @record_plan) and @record_plan.size == result
  claim every plan: List<Crossing> {
    if solver.wins(@start, @orders, plan) { plan.size >= result }
  }

  @record_plan.size
}

proof fn keeps_words_and_letters(start: Field, orders: Field, plan: [Crossing]) {
  require start.is_all_words() and solver.wins(start, orders, plan)
  claim orders.is_all_words() and is_permutation(orders.letters, start.letters)

  if plan.first() is some(first) {
    keeps_words_and_letters(start.after(first), orders, plan[1..])
  }
}
