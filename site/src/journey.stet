// Follows one slab through a plan. Two slabs with the same letter each have their own journey.
import ./field { Camel, Crossing }
import ./run { Run }

// The camels that have carried a slab, from the one that it set out on to the one that has it now.
pub data Journey { camels: List<Camel> } where camels.size >= 1

// The camel that has a slab once the first `made` crossings of a plan have been made.
pub spec fn carrier_after(origin: Camel, plan: [Crossing], made: Int) -> Camel {
  latest = plan.get(made - 1) else return origin
  previous = carrier_after(origin, plan, made - 1)
  if previous == latest.first { return latest.second }
  if previous == latest.second { latest.first } else { previous }
}

// How many of those crossings left the slab on another camel than they found it on.
pub spec fn changes_after(origin: Camel, plan: [Crossing], made: Int) -> Int {
  if made <= 0 { return 0 }
  has_moved = carrier_after(origin, plan, made) != carrier_after(origin, plan, made - 1)
  changes_after(origin, plan, made - 1) + if has_moved { 1 } else { 0 }
}

// Whether the journey ends where the plan leaves its slab, and has the true count of changes.
pub spec fn Journey.is_true_of(self, plan: [Crossing]) -> Bool {
  @carrier() == carrier_after(@origin(), plan, plan.size)
    and @changes() == changes_after(@origin(), plan, plan.size)
}

pub fn starting_on(origin: Camel, plan: [Crossing]) -> Journey {
  claim result.origin() == origin and result.is_true_of(plan)

  var camels: List<Camel> = [origin], carrier = origin
  for made, crossing in plan {
    invariant camels.first() == origin and camels.last() == carrier
    invariant carrier == carrier_after(origin, plan, made)

    // The list has the origin, and one more camel for each change.
    invariant camels.size == 1 + changes_after(origin, plan, made)

    next = crossing.passes_to(carrier)
    if next != carrier { camels.push(next) }
    carrier = next
  }

  Journey { camels }
}

pub fn ending_on(carrier: Camel, plan: [Crossing]) -> Journey {
  claim result.carrier() == carrier and result.is_true_of(plan)

  var origin = carrier
  for step in reverse 0..plan.size {
    invariant every start: Camel {
      if carrier_after(start, plan, step) == origin {
        carrier_after(start, plan, plan.size) == carrier
      }
    }

    origin = plan[step].passes_to(origin)
  }

  starting_on(origin, plan)
}

// The journeys of the slabs that moved at all, with the most traveled first.
pub fn travelers(plan: [Crossing]) -> List<Journey> {
  var journeys = List<Journey>()
  for origin in Set.of(plan.flat_map(crossing => [crossing.first, crossing.second])) {
    journeys.push(starting_on(origin, plan))
  }

  journeys.sorted_by(slab => -slab.changes())
}

pub fn Journey.origin(self) -> Camel { @camels[0] }
pub fn Journey.changes(self) -> Int { @camels.size - 1 }
pub fn Journey.carrier(self) -> Camel { @camels[@changes()] }

// How many of the slab's earlier changes were from the same camel to the same camel as this one.
pub fn Journey.times_made_before(self, change: Size) -> Int {
  hop = @camels[change..change + 2]
  List.filled_by(change, i => @camels[i..i + 2] == hop).count(is_same => is_same)
}

// If the slab's last three camels were all in different caravans, the middle one was a stranger
// that gave it a ride.
pub fn Journey.latest_ride(self) -> (Camel, Camel, Camel)? {
  [.., from, stranger, to] = @camels else return none
  if from.caravan == to.caravan { none } else { (from, stranger, to) }
}

// `carrier_after` follows the real slab: at each point of a run, that camel has the slab's letter.
pub proof fn carrier_has_the_letter(attempt: Run, so_far: [Crossing], origin: Camel, made: Size) {
  require made <= so_far.size <= attempt.plan.size and so_far == attempt.plan[..so_far.size]

  spec start = attempt.round.start
  spec carrier = carrier_after(origin, so_far, made)
  claim (carrier.caravan < start.caravan_count()) == (origin.caravan < start.caravan_count())
  claim if origin.caravan < start.caravan_count() {
    attempt.fields[made].letter(carrier) == start.letter(origin)
  }

  if made > 0 { carrier_has_the_letter(attempt, so_far, origin, made - 1) }
}
