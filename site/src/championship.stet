// The championship's rounds. They're solved as the page is built, so one that couldn't be won would
// stop the build, and no record is written by hand.
import ./field { Field }
import ./round { Round, longest_record }

pub type Sky = dawn | noon | dusk | night

// A round as it's billed. The prover can't follow a Round's claims through a constant, so this
// keeps just the puzzle and its record, and the Round is solved afresh when it's played.
pub type Fixture {
  pub readonly venue: Text,
  pub readonly sky: Sky,
  pub readonly start: Field,
  pub readonly orders: Field,
  pub readonly record: Size,
}

pub fn Fixture.new(venue: Str, sky: Sky, solved: Round) -> Fixture {
  claim result.bills(solved)

  Fixture { venue, sky, start: solved.start, orders: solved.orders, record: solved.record() }
}

// Whether this has the round's own words, orders and record.
pub spec fn Fixture.bills(self, played: Round) -> Bool {
  @start == played.start and @orders == played.orders and @record == played.record()
}

pub fn Fixture.round(self) -> Round {
  claim @bills(result)

  @solve_again() else panic("a fixture is made from a solved round")
}

// Returns none if the billed record is too low or too high.
fn Fixture.solve_again(self) -> Round? {
  // That never happens to a fixture that was made from a round.
  claim every solved: Round {
    if @bills(solved) { result is not none }
  }

  again = try round.solve(@start, @orders, @record)
  if again.record() == @record { again } else { none }
}

pub const fixtures: List<Fixture> = [
  fixture("The Salt Mine Gate", :dawn, "SALT MOLE ROPE", "MALT POLE ROSE"),
  fixture("Beadmakers' Ridge", :noon, "BEAD TALE RICE", "BEAR TIDE LACE"),
  fixture("Hitchhiker's Hollow", :dusk, "LIME CART GATE", "MICE TART GALE"),
  fixture("The Moonlit Pan", :night, "CART MOON RIDE", "MINT DOOR RACE"),
  fixture("Three Wells", :dawn, "SACK LIME ROPE", "MILK CAPE ROSE"),
  fixture("The Long Mirage", :noon, "MOON WEST RIDE", "DOOR NEWS TIME"),
  fixture("Four Winds Junction", :dusk, "ROSE BEAD MOON HILL", "NOSE BEAR HOOD MILL"),
  fixture("The Last Puddle", :night, "RAIN HEAT POOL SILK", "HAIL PEAR TOOL SINK"),
  fixture("Lion's Back", :dawn, "MILE NOON SALT DUSK", "SALE LION MONK DUST"),
  fixture("The Singing Sands", :noon, "ROPE PACK SALT MILK", "PIPE LARK MAST LOCK"),
  fixture("Lone Palm Pass", :dusk, "PALM WIND EAST HEAT", "TIME WAND PATH SEAL"),
  fixture("The Grand Bazaar", :night, "TALE MOON FIRE MILK", "LIME FOOT LARK MINE"),
]

fn fixture(venue: Str, sky: Sky, start: Str, orders: Str) -> Fixture {
  solved = round.solve(Field(start), Field(orders), longest_record)
  Fixture(venue, sky, solved else panic("this round can't be won"))
}
