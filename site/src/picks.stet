// The camels that the player has lined up at the gate.
import ./field { Camel, Caravan, Crossing }

// The camels are in the order that they were picked.
pub type Picks { pub readonly camels: List<Camel> }
  claim @camels.size <= 2
  claim if @camels.size == 2 { @camels[0].caravan != @camels[1].caravan }

pub fn Picks.new() -> Picks {
  claim result.camels.is_empty()

  Picks { camels: [] }
}

// Keeps the latest pick from another caravan, so that any two clicks line up just those two camels.
pub fn Picks.pick(edit self, camel: Camel) {
  claim @camels.last() == camel

  // No camel is ever lined up unasked, and sliding one caravan doesn't let the other go.
  claim every other in @camels { other == camel or (old @camels).has(other) }
  claim (@camels.size == 2) == any other in old @camels { other.caravan != camel.caravan }

  partner = @camels.last_where(other => other.caravan != camel.caravan)
  @camels = if partner is some(kept) { [kept, camel] } else { [camel] }
}

pub fn Picks.release(edit self, caravan: Caravan) {
  claim every camel: Camel {
    @camels.has(camel) == ((old @camels).has(camel) and camel.caravan != caravan)
  }

  @camels.retain(camel => camel.caravan != caravan)
}

// The earlier caravan comes first, whichever was picked first.
pub fn Picks.crossing(self) -> Crossing? {
  claim match result {
    some(Crossing { first, second }) =>
      first.caravan < second.caravan and (@camels == [first, second] or @camels == [second, first])
    none => @camels.size < 2
  }

  [first, second] = @camels else return none
  crossing = Crossing { first, second }
  if first.caravan < second.caravan { crossing } else { crossing.flipped() }
}

// Whatever was picked before, picking two camels of different caravans lines up their crossing.
// The guide relies on that too.
pub proof fn last_two_picks_cross(earlier: Picks, wanted: Crossing) {
  require wanted.first.caravan != wanted.second.caravan

  spec lined_up = with_pick(with_pick(earlier, wanted.first), wanted.second).crossing()
  claim lined_up == wanted or lined_up == wanted.flipped()
}

// A claim can't call `pick` itself, since that edits.
fn with_pick(take picks: Picks, camel: Camel) -> Picks {
  picks.pick(camel)
  picks
}
