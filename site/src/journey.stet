// Follows one slab through a plan. Two slabs with the same letter each have their own journey.
import ./field { Camel, Crossing }

// The camels that have carried a slab, from the one that it set out on to the one that has it now.
pub data Journey { camels: List<Camel> } where camels.size >= 1

pub fn starting_on(origin: Camel, plan: [Crossing]) -> Journey {
  var camels: List<Camel> = [origin], carrier = origin
  for crossing in plan {
    next = crossing.passes_to(carrier)
    if next != carrier { camels.push(next) }
    carrier = next
  }

  Journey { camels }
}

pub fn ending_on(carrier: Camel, plan: [Crossing]) -> Journey {
  Journey { camels: starting_on(carrier, plan.reversed()).camels.reversed() }
}

pub fn Journey.changes(self) -> Int { @camels.size - 1 }
pub fn Journey.carrier(self) -> Camel { @camels[@changes()] }

// If the slab's last three camels were all in different caravans, the middle one was a stranger
// that gave it a ride.
pub fn Journey.latest_ride(self) -> (Camel, Camel, Camel)? {
  [.., from, stranger, to] = @camels else return none
  if from.caravan == to.caravan { none } else { (from, stranger, to) }
}
