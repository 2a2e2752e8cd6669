// Makes up a round from a seed, by setting random words off on a random walk.
import random { Rng }
import ./championship { Fixture, Sky }
import ./field { Field }
import ./round { Round }
import ./words

pub const seed_count = 100_000

pub type Seed = Int where 0 <= it < seed_count
pub type CaravanCount = Int where 3 <= it <= 4

pub fn fixture(seed: Seed, caravans: CaravanCount) -> Fixture {
  claim result.start.caravan_count() == caravans and result.record >= caravans
  claim every played: Round {
    if result.bills(played) { is_worth_playing(played) }
  }

  sky = Sky.all[seed % Sky.all.size]
  Fixture(venue(seed, caravans), sky, draw(seed, caravans))
}

pub fn venue(seed: Seed, caravans: CaravanCount) -> Text { "Uncharted Dune {caravans}-{seed}" }

// A wild card takes at least a crossing for each caravan, and has no word twice.
pub spec fn is_worth_playing(drawn: Round) -> Bool {
  drawn.record() >= drawn.start.caravan_count() and has_no_word_twice(drawn.start, drawn.orders)
}

pub spec fn has_no_word_twice(start: Field, orders: Field) -> Bool {
  every one in 0..start.caravan_count() {
    every other in 0..start.caravan_count() {
      are_apart = start.word(one) != start.word(other) and orders.word(one) != orders.word(other)
      start.word(one) != orders.word(other) and (one == other or are_apart)
    }
  }
}

// Most random words can hardly trade at all, so this tries until it has a round worth playing.
fn draw(seed: Seed, caravans: CaravanCount) -> Round {
  claim result.start.caravan_count() == caravans and is_worth_playing(result)

  longest = 2 * caravans - 1
  var rng = random.new(seed)
  loop {
    start = Field(rng.sample(words.all(), caravans).join(" "))
    if start.caravan_count() != caravans { panic("every word has four letters") }
    orders = wander(start, longest, edit rng) else continue
    if not are_all_different(start, orders) { continue }
    if round.solve(start, orders, longest) is some(found) and found.record() >= caravans {
      return found
    }
  }
}

// Makes random crossings without ever coming back to a field. Returns none at a dead end.
fn wander(start: Field, crossings: Int, edit rng: Rng) -> Field? {
  var visited: List<Field> = [start]
  for step in 0..crossings {
    onward = visited[step].allowed_crossings().map(crossing => visited[step].after(crossing))
    next = try rng.choice(onward.filter(option => not visited.has(option)))
    visited.push(next)
  }

  visited.pop()
}

fn are_all_different(start: Field, orders: Field) -> Bool {
  require orders.caravan_count() == start.caravan_count()
  claim if result { has_no_word_twice(start, orders) }

  var seen = Set<Text>()
  for caravan in 0..start.caravan_count() {
    seen.add(start.text(caravan))
    seen.add(orders.text(caravan))
  }

  seen.size == 2 * start.caravan_count()
}
