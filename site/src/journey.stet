// Follows one slab through a plan. Two slabs with the same letter each have their own journey.
import ./field { Camel, Crossing }

// The camels that have carried a slab, from the one that it set out on to the one that has it now.
pub data Journey { camels: List<Camel> } where camels.size >= 1

pub fn starting_on(origin: Camel, plan: [Crossing]) -> Journey {
  var camels: List<Camel> = [origin], carrier = origin
  for crossing in plan {
    next = crossing.passes_to(carrier)
    if next != carrier { camels.push(next) }
    carrier = next
  }

  Journey { camels }
}

pub fn ending_on(carrier: Camel, plan: [Crossing]) -> Journey {
  Journey { camels: starting_on(carrier, plan.reversed()).camels.reversed() }
}

// The journeys of the slabs that moved at all, with the most traveled first.
pub fn travelers(plan: [Crossing]) -> List<Journey> {
  var journeys = List<Journey>()
  for origin in Set.of(plan.flat_map(crossing => [crossing.first, crossing.second])) {
    journeys.push(starting_on(origin, plan))
  }

  journeys.sorted_by(slab => -slab.changes())
}

pub fn Journey.origin(self) -> Camel { @camels[0] }
pub fn Journey.changes(self) -> Int { @camels.size - 1 }
pub fn Journey.carrier(self) -> Camel { @camels[@changes()] }

// How many of the slab's earlier changes were from the same camel to the same camel as this one.
pub fn Journey.times_made_before(self, change: Size) -> Int {
  hop = @camels[change..change + 2]
  List.filled_by(change, i => @camels[i..i + 2] == hop).count(is_same => is_same)
}

// If the slab's last three camels were all in different caravans, the middle one was a stranger
// that gave it a ride.
pub fn Journey.latest_ride(self) -> (Camel, Camel, Camel)? {
  [.., from, stranger, to] = @camels else return none
  if from.caravan == to.caravan { none } else { (from, stranger, to) }
}
