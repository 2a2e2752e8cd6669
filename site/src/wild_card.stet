// Makes up a round from a seed, by setting random words off on a random walk.
import random { Rng }
import ./championship { Fixture, Sky }
import ./field { Crossing, Field }
import ./round { Round }
import ./solver
import ./words

// A saved run has only its seed. So the early seeds, which were given out with the first edition of
// the word list, go on drawing from that, and a fresh wild card gets one of the others.
pub const first_fresh_seed = 100_000
pub const seed_count = 200_000

pub type Seed = Int where 0 <= it < seed_count
pub type CaravanCount = Int where 3 <= it <= 4

pub fn fixture(seed: Seed, caravans: CaravanCount) -> Fixture {
  claim result.start.caravan_count() == caravans
  claim if seed >= first_fresh_seed { result.record >= caravans }
  claim every played: Round {
    if result.bills(played) { is_worth_playing(played) }
  }

  sky = Sky.all[seed % Sky.all.size]
  Fixture(venue(seed, caravans), sky, draw(seed, caravans))
}

pub fn venue(seed: Seed, caravans: CaravanCount) -> Text { "Uncharted Dune {caravans}-{seed}" }

// Short of a newcomer's help, a wild card takes a crossing for each caravan. It has no word twice.
pub spec fn is_worth_playing(drawn: Round) -> Bool {
  took_more_than(drawn.start, drawn.orders, drawn.start.caravan_count() - 1)
    and has_no_word_twice(drawn.start, drawn.orders)
}

// Whether it took more than so many crossings by the first edition.
pub spec fn took_more_than(start: Field, orders: Field, crossings: Int) -> Bool {
  every plan: List<Crossing> {
    if solver.wins(start, orders, plan) and plan.size <= crossings { meets_newcomer(start, plan) }
  }
}

pub spec fn meets_newcomer(start: Field, plan: [Crossing]) -> Bool {
  first = plan.first() else return false
  start.allows(first)
    and (has_newcomer(start.after(first)) or meets_newcomer(start.after(first), plan[1..]))
}

pub spec fn has_no_word_twice(start: Field, orders: Field) -> Bool {
  every one in 0..start.caravan_count() {
    every other in 0..start.caravan_count() {
      are_apart = start.word(one) != start.word(other) and orders.word(one) != orders.word(other)
      start.word(one) != orders.word(other) and (one == other or are_apart)
    }
  }
}

// Most random words can hardly trade at all, so this tries until it has a round worth playing.
fn draw(seed: Seed, caravans: CaravanCount) -> Round {
  claim result.start.caravan_count() == caravans and is_worth_playing(result)
  claim if seed >= first_fresh_seed { result.record() >= caravans }

  is_early = seed < first_fresh_seed
  vocabulary = if is_early { words.first_edition[..] } else { words.all() }
  longest = 2 * caravans - 1
  var rng = random.new(seed)
  loop {
    start = Field(rng.sample(vocabulary, caravans).join(" "))
    if start.caravan_count() != caravans { panic("every word has four letters") }
    orders = wander(start, longest, is_early, edit rng) else continue
    if not are_all_different(start, orders) { continue }
    found = round.solve(start, orders, longest) else continue
    if found.record() >= caravans { return found }

    // An early seed keeps its round, even if a newcomer has since made that short.
    if is_early and not was_within(start, orders, caravans - 1) { return found }
  }
}

// Makes random crossings without ever coming back to a field. Returns none at a dead end.
fn wander(start: Field, crossings: Int, is_early: Bool, edit rng: Rng) -> Field? {
  var visited: List<Field> = [start]
  for step in 0..crossings {
    onward = visited[step].allowed_crossings().map(crossing => visited[step].after(crossing))
    known = onward.filter(option => not (is_early and has_newcomer(option)))
    next = try rng.choice(known.filter(option => not visited.has(option)))
    visited.push(next)
  }

  visited.pop()
}

// Whether the first edition's words could reach the orders in so many crossings, or fewer.
fn was_within(start: Field, orders: Field, crossings: Size) -> Bool {
  claim if not result { took_more_than(start, orders, crossings) }

  if start == orders { return true }
  if crossings == 0 { return false }
  allowed = start.allowed_crossings()
  for crossing in allowed {
    next = start.after(crossing)
    if not has_newcomer(next) and was_within(next, orders, crossings - 1) { return true }
  }

  proof no_early_way_on(start, orders, crossings, allowed)
  false
}

// Any plan begins with one of the allowed crossings, perhaps with its camels the other way round.
proof fn no_early_way_on(start: Field, orders: Field, crossings: Size, allowed: [Crossing]) {
  require start != orders and field.has_all_before(start, allowed, start.letters.size, 0)
  require every crossing in allowed {
    start.allows(crossing)
      and (has_newcomer(start.after(crossing))
        or took_more_than(start.after(crossing), orders, crossings - 1))
  }

  claim took_more_than(start, orders, crossings)

  prove every plan: List<Crossing> {
    if solver.wins(start, orders, plan) and plan.size <= crossings { meets_newcomer(start, plan) }
  } by {
    field.order_of_camels_is_irrelevant(start, plan[0])
  }
}

pub fn has_newcomer(stage: Field) -> Bool {
  stage.letters.chunks(field.camels_in_caravan).any(word => words.is_newcomer(word))
}

fn are_all_different(start: Field, orders: Field) -> Bool {
  require orders.caravan_count() == start.caravan_count()
  claim if result { has_no_word_twice(start, orders) }

  var seen = Set<Text>()
  for caravan in 0..start.caravan_count() {
    seen.add(start.text(caravan))
    seen.add(orders.text(caravan))
  }

  seen.size == 2 * start.caravan_count()
}
