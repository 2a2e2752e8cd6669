// Draws every wild card that there is. No proof shows that a draw comes to an end, and one that
// didn't would hang the page.
import codec
import sha256 { Sha256 }
import /site/src/wild_card { first_fresh_seed, seed_count }

// The early seeds' starts and orders, as the last build with the first edition drew them.
table early_digest(caravans: Int) -> Str {
  3    => "3337cbfe3ffeecae29175ecb5b5d48f728d904f17f2e4f3cc4e78407c6a4e4cc"
  else => "c9c2d02ae287059d673fdd07696f8cf264ade451e16425d0b01c65d980b1fc83"
}

fn main() -> u8 {
  for caravans in 3..=4 {
    var early = Sha256()
    for seed in 0..first_fresh_seed {
      card = wild_card.fixture(seed, caravans)
      early.add("{card.start.spelled(" ")} to {card.orders.spelled(" ")}\n")
    }

    if codec.hex(early.digest()) != early_digest(caravans) {
      Console.print("With {caravans} caravans, an early seed gives other words than it did.")
      return 1
    }

    var lowest = Int.max_value()
    for seed in first_fresh_seed..seed_count {
      lowest = min(lowest, wild_card.fixture(seed, caravans).record)
    }

    Console.print("With {caravans} caravans, the lowest record of a fresh card is {lowest}.")
    if lowest < caravans { return 1 }
  }

  0
}
