// Says which round is being played.
import json { Json }
import ./championship { Fixture, fixtures }
import ./friendly { Friendly }
import ./round { Round, longest_record }
import ./wild_card { CaravanCount, Seed }

// An Entry is saved, so this is written out, to keep its layout from depending on the word list.
const round_count = 12

expect round_count == fixtures.size

pub type RoundIndex = Int where 0 <= it < round_count

pub type Entry =
  | championship(RoundIndex)
  | wild_card(seed: Seed, caravans: CaravanCount)
  | friendly(Friendly)

pub Entry is Json

// A round that's set or linked is a friendly, unless it's one of the championship's.
pub fn of(solved: Round) -> Entry {
  require 1 <= solved.record() <= longest_record

  spec start = solved.start
  spec orders = solved.orders
  claim match result {
    :championship(index) => fixtures[index].start == start and fixtures[index].orders == orders
    :wild_card(_, _) => false
    :friendly(own) => own == Friendly { start, orders, record: solved.record() }
      and every other in fixtures { other.start != start or other.orders != orders }
  }

  match fixtures.find_where(
    other => other.start == solved.start and other.orders == solved.orders
  ) {
    some(index) => :championship(index)
    none =>
      :friendly(Friendly { start: solved.start, orders: solved.orders, record: solved.record() })
  }
}

// Returns none for a saved friendly that can't be played.
pub fn Entry.fixture(self) -> Fixture? {
  match self {
    :championship(index) => fixtures[index]
    :wild_card(seed, caravans) => wild_card.fixture(seed, caravans)
    :friendly(own) => own.fixture()
  }
}

// A friendly is known by its starts and orders, since its record can fall when words join the list.
pub fn Entry.is_same_round(self, other: Entry) -> Bool {
  match (self, other) {
    (:friendly(one), :friendly(another)) =>
      one.start == another.start and one.orders == another.orders
    else => self == other
  }
}

// The same round, with its record by today's word list.
pub fn Entry.restated(self) -> Entry {
  claim result.is_same_round(self)

  if self is :friendly(own) { :friendly(own.restated()) } else { self }
}

// What the round's best medal is saved under. A wild card's isn't kept.
pub fn Entry.medal_key(self) -> Text? {
  match self {
    :championship(index) => fixtures[index].venue
    :wild_card(_, _) => none
    :friendly(own) => own.name()
  }
}

pub fn Entry.title(self) -> Text {
  match self {
    :championship(index) => "Round {index + 1} of {round_count}"
    :wild_card(_, _) => "Wild card"
    :friendly(_) => "Friendly"
  }
}

// After the final there are only wild cards, which use the seed.
pub fn Entry.next(self, seed: Seed) -> Entry {
  match self {
    :championship(index) if index + 1 < round_count => :championship(index + 1)
    :championship(_) => :wild_card(seed, 4)
    :wild_card(_, caravans) => :wild_card(seed, caravans)
    :friendly(own) => :wild_card(seed, own.start.caravan_count())
  }
}
