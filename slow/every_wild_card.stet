// Draws every wild card that there is. No proof shows that a draw comes to an end, and one that
// didn't would hang the page.
import /site/src/wild_card

fn main() -> u8 {
  for caravans in 3..=4 {
    var lowest = Int.max_value()
    for seed in 0..wild_card.seed_count {
      lowest = min(lowest, wild_card.fixture(seed, caravans).record)
    }

    Console.print("With {caravans} caravans, the lowest record is {lowest}.")
    if lowest < caravans { return 1 }
  }

  0
}
