// Says which round is being played.
import json { Json }
import ./championship { Fixture, fixtures }
import ./wild_card { CaravanCount, Seed }

// An Entry is saved, so this is written out, to keep its layout from depending on the word list.
const round_count = 12

expect round_count == fixtures.size

pub type RoundIndex = Int where 0 <= it < round_count
pub type Entry = championship(RoundIndex) | wild_card(seed: Seed, caravans: CaravanCount)
pub Entry is Json

pub fn Entry.fixture(self) -> Fixture {
  match self {
    :championship(index) => fixtures[index]
    :wild_card(seed, caravans) => wild_card.fixture(seed, caravans)
  }
}

pub fn Entry.title(self) -> Text {
  match self {
    :championship(index) => "Round {index + 1} of {round_count}"
    :wild_card(_, _) => "Wild card"
  }
}

// After the final there are only wild cards, which use the seed.
pub fn Entry.next(self, seed: Seed) -> Entry {
  match self {
    :championship(index) if index + 1 < round_count => :championship(index + 1)
    :championship(_) => :wild_card(seed, 4)
    :wild_card(_, caravans) => :wild_card(seed, caravans)
  }
}
