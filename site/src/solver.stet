// Finds a plan with the fewest crossings. It tries every plan of no crossings, then of one, and so
// on, so the first that it finds is a shortest.
import ./field { Crossing, Field }

part proofs/solver

// Whether each crossing of the plan is allowed in its turn, and the plan ends on the orders.
pub spec fn wins(start: Field, orders: Field, plan: [Crossing]) -> Bool {
  first = plan.first() else return start == orders
  start.allows(first) and wins(start.after(first), orders, plan[1..])
}

pub spec fn needs_more_than(start: Field, orders: Field, crossings: Int) -> Bool {
  every plan: List<Crossing> {
    if wins(start, orders, plan) { plan.size > crossings }
  }
}

// Returns none if there's no plan of `limit` crossings or fewer.
pub fn shortest_plan(start: Field, orders: Field, limit: Size) -> List<Crossing>? {
  claim match result {
    some(plan) => wins(start, orders, plan) and needs_more_than(start, orders, plan.size - 1)
    none => needs_more_than(start, orders, limit)
  }

  var too_few = TooFew()
  for budget in 0..=limit {
    // Every smaller budget has failed, which is why a plan that fits this one is a shortest.
    invariant is_sound(too_few, orders) and needs_more_than(start, orders, budget - 1)

    if search(start, orders, budget, edit too_few) is some(plan) { return plan }
  }

  none
}

// For each field that has been searched in vain, a number of crossings that wasn't enough.
type TooFew = Map<Field, Int>

spec fn is_sound(too_few: TooFew, orders: Field) -> Bool {
  every start, crossings in too_few { needs_more_than(start, orders, crossings) }
}

fn search(start: Field, orders: Field, budget: Size, edit too_few: TooFew) -> List<Crossing>? {
  proved require is_sound(too_few, orders)
  claim is_sound(too_few, orders)
  claim match result {
    some(plan) => wins(start, orders, plan) and plan.size <= budget
    none => needs_more_than(start, orders, budget)
  }

  if start == orders { return List<Crossing>() }
  if budget == 0 or (too_few.get(start) is some(tried) and tried >= budget) { return none }
  if misplaced(start, orders) > 2 * budget {
    proof too_far(start, orders, budget)
    return none
  }

  crossings = start.allowed_crossings()
  for crossing in crossings {
    if search(start.after(crossing), orders, budget - 1, edit too_few) is some(rest) {
      return [crossing] + rest
    }
  }

  proof no_way_on(start, orders, budget, crossings)
  too_few[start] = budget
  none
}

// How many camels carry some other letter than the one that's ordered for their place.
fn misplaced(start: Field, orders: Field) -> Int {
  claim result == misplaced_before(start, orders, start.letters.size)

  var count = 0
  for i, letter in start.letters {
    if orders.letters.get(i) != letter { count += 1 }
  }

  count
}

spec fn misplaced_before(start: Field, orders: Field, end: Int) -> Int {
  if end <= 0 { return 0 }
  is_misplaced = start.letters.get(end - 1) != orders.letters.get(end - 1)
  misplaced_before(start, orders, end - 1) + if is_misplaced { 1 } else { 0 }
}
