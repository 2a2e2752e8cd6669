// Why the search may give up where it does.
part of solver

// A crossing can only put right the two letters that it moves.
proof fn mends_two_at_most(start: Field, orders: Field, crossing: Crossing, end: Size) {
  require start.can_meet(crossing)

  spec moved = (if crossing.first.index() < end { 1 } else { 0 })
    + (if crossing.second.index() < end { 1 } else { 0 })
  claim misplaced_before(start, orders, end)
    <= misplaced_before(start.after(crossing), orders, end) + moved

  if end > 0 { mends_two_at_most(start, orders, crossing, end - 1) }
}

proof fn two_letters_a_crossing(start: Field, orders: Field, plan: [Crossing]) {
  require wins(start, orders, plan)
  claim misplaced_before(start, orders, start.letters.size) <= 2 * plan.size

  if plan.first() is some(first) {
    mends_two_at_most(start, orders, first, start.letters.size)
    two_letters_a_crossing(start.after(first), orders, plan[1..])
  }
}

proof fn too_far(start: Field, orders: Field, budget: Size) {
  require misplaced_before(start, orders, start.letters.size) > 2 * budget
  claim needs_more_than(start, orders, budget)

  prove every plan: List<Crossing> {
    if wins(start, orders, plan) { plan.size > budget }
  } by {
    two_letters_a_crossing(start, orders, plan)
  }
}

// Any plan begins with one of the allowed crossings, perhaps with its camels the other way round.
proof fn no_way_on(start: Field, orders: Field, budget: Size, crossings: [Crossing]) {
  require start != orders and field.has_all_before(start, crossings, start.letters.size, 0)
  require every crossing in crossings {
    start.allows(crossing) and needs_more_than(start.after(crossing), orders, budget - 1)
  }

  claim needs_more_than(start, orders, budget)

  prove every plan: List<Crossing> {
    if wins(start, orders, plan) { plan.size > budget }
  } by {
    field.order_of_camels_is_irrelevant(start, plan[0])
  }
}
