// The championship's rounds. They're solved as the page is built, so one that couldn't be won would
// stop the build, and no record is written by hand.
import ./field { Field }
import ./round { Round }

pub type Sky = dawn | noon | dusk | night

pub data Fixture { venue: Text, sky: Sky, round: Round }

const longest_record = 8

pub const fixtures: List<Fixture> = [
  fixture("The Salt Mine Gate", :dawn, "SALT MOLE ROPE", "MALT POLE ROSE"),
  fixture("Beadmakers' Ridge", :noon, "BEAD TALE RICE", "BEAR TIDE LACE"),
  fixture("Hitchhiker's Hollow", :dusk, "LIME CART GATE", "MICE TART GALE"),
  fixture("The Moonlit Pan", :night, "CART MOON RIDE", "MINT DOOR RACE"),
  fixture("Three Wells", :dawn, "SACK LIME ROPE", "MILK CAPE ROSE"),
  fixture("The Long Mirage", :noon, "MOON WEST RIDE", "DOOR NEWS TIME"),
  fixture("Four Winds Junction", :dusk, "ROSE BEAD MOON HILL", "NOSE BEAR HOOD MILL"),
  fixture("The Last Puddle", :night, "RAIN HEAT POOL SILK", "HAIL PEAR TOOL SINK"),
  fixture("Lion's Back", :dawn, "MILE NOON SALT DUSK", "SALE LION MONK DUST"),
  fixture("The Singing Sands", :noon, "ROPE PACK SALT MILK", "PIPE LARK MAST LOCK"),
  fixture("Lone Palm Pass", :dusk, "PALM WIND EAST HEAT", "TIME WAND PATH SEAL"),
  fixture("The Grand Bazaar", :night, "TALE MOON FIRE MILK", "LIME FOOT LARK MINE"),
]

fn fixture(venue: Str, sky: Sky, start: Str, orders: Str) -> Fixture {
  solved = round.solve(Field(start), Field(orders), longest_record)
  Fixture { venue, sky, round: solved else panic("this round can't be won") }
}
