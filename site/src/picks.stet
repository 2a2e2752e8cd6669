// The camels that the player has lined up at the gate.
import ./field { Camel, Caravan, Crossing }

// The camels are in the order that they were picked.
pub type Picks { pub readonly camels: List<Camel> }
  claim @camels.size <= 2
  claim if @camels.size == 2 { @camels[0].caravan != @camels[1].caravan }

pub fn Picks.new() -> Picks { Picks { camels: [] } }

// Keeps the latest pick from another caravan, so that any two clicks line up just those two camels.
pub fn Picks.pick(edit self, camel: Camel) {
  claim @camels.last() == camel

  partner = @camels.last_where(other => other.caravan != camel.caravan)
  @camels = if partner is some(kept) { [kept, camel] } else { [camel] }
}

pub fn Picks.release(edit self, caravan: Caravan) {
  @camels.retain(camel => camel.caravan != caravan)
}

// The earlier caravan comes first, whichever was picked first.
pub fn Picks.crossing(self) -> Crossing? {
  [first, second] = @camels else return none
  crossing = Crossing { first, second }
  if first.caravan < second.caravan { crossing } else { crossing.flipped() }
}
