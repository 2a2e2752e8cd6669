// A round as the query of a link, such as from=SALT-MOLE-ROPE&to=MALT-POLE-ROSE&run=1121-2133.
import url
import ./field { Camel, Crossing, Field }
import ./friendly { Refusal }
import ./round { Round }
import ./run { Run }
import ./words

pub fn query_of(attempt: Run) -> Text {
  puzzle = "from={attempt.round.start.spelled("-")}&to={attempt.round.orders.spelled("-")}"
  if attempt.is_won() { "{puzzle}&run={plan_text(attempt.plan)}" } else { puzzle }
}

// The round that a query names, or none if it isn't a link to one.
pub fn round_in(query: Str) -> Round? {
  // Whatever the link says, its round is one that could have been set.
  claim if succeeds and result is some(linked) { 1 <= linked.record() <= 8 }

  (from, to) = (parameter(query, "FROM"), parameter(query, "TO"))
  if from is none and to is none and crossings_in(query) is none { return none }
  (some(start), some(orders)) = (from, to) else fail Refusal.incomplete
  friendly.round_of(read_field(start), read_field(orders))
}

pub fn crossings_in(query: Str) -> Text? { parameter(query, "RUN") }

// The value is raised again, since decoding an escape can give a small letter.
fn parameter(query: Str, name: Str) -> Text? {
  url.find_param(query.upper_ascii(), name).map(value => value.upper_ascii())
}

// A link's words are read back as just those that were written.
pub proof fn words_read_back(sent: Field) {
  require sent.is_all_words() and every letter in sent.letters { 'A' <= letter <= 'Z' }
  claim if sent.spelled("-") returns text {
    if read_field(text) returns received { received == sent }
  }

  claim if sent.spelled("-") returns text {
    if read_field(text) fails _ { false }
  }

  if sent.spelled("-") returns text {
    (first, second, third) = (sent.letters[0..4], sent.letters[4..8], sent.letters[8..12])
    prove first == sent.word(0) and second == sent.word(1) and third == sent.word(2)
    prove not first.has('-') and not second.has('-') and not third.has('-')
    three = first + ['-'] + second + ['-'] + third
    proof parts_join(first, '-', second)
    proof parts_join(first + ['-'] + second, '-', third)
    prove three.parts('-') == [first, second, third]
    if sent.caravan_count() == 3 {
      prove text.bytes == three
      prove text.bytes.parts('-').flat_map(word => word) == first + second + third
      prove first + second + third == sent.letters
    } else {
      fourth = sent.letters[12..16]
      prove fourth == sent.word(3) and not fourth.has('-')
      prove text.bytes == three + ['-'] + fourth
      proof parts_join(three, '-', fourth)
      prove text.bytes.parts('-') == [first, second, third, fourth]
      prove text.bytes.parts('-').flat_map(word => word) == first + second + third + fourth
      prove first + second + third + fourth == sent.letters
    }

    prove every word in text.bytes.parts('-') { words.is_listed(word) }
  }
}

fn read_field(text: Str) -> Field {
  spec parts = text.bytes.parts('-')
  claim succeeds == (3 <= parts.size <= 4 and every word in parts { words.is_listed(word) })
  claim if succeeds { result.letters == parts.flat_map(word => word) }

  friendly.field_of(text.split('-').list().map(word => Text(word)))
}

// Each crossing is caravan, camel, caravan, camel, counted from 1.
pub fn plan_text(plan: [Crossing]) -> Text {
  claim if is_writable(plan) { read_plan(result) == plan }

  plan.map(crossing_text).join("-")
}

// The page always puts the lower caravan first (`Picks.crossing`).
pub spec fn is_writable(plan: [Crossing]) -> Bool {
  not plan.is_empty()
    and every crossing in plan { crossing.first.caravan < crossing.second.caravan }
}

fn crossing_text(crossing: Crossing) -> Text {
  claim not result.bytes.has('-')
  claim if crossing.first.caravan < crossing.second.caravan { read_crossing(result) == crossing }

  Crossing { first, second } = crossing
  "{first.caravan + 1}{first.place + 1}{second.caravan + 1}{second.place + 1}"
}

// Returns none if it's malformed.
pub fn read_plan(text: [u8]) -> List<Crossing>? {
  spec parts = text.parts('-')
  claim match result {
    some(plan) => plan.size == parts.size
      and every i, digits in parts { read_crossing(digits) == plan[i] }
    none => any digits in parts { read_crossing(digits) is none }
  }

  var plan = List<Crossing>()
  for digits in text.split('-') { plan.push(try read_crossing(digits)) }
  plan
}

fn read_crossing(digits: [u8]) -> Crossing? {
  [a, b, c, d] = digits else return none
  (first, second) = (try read_camel(a, b), try read_camel(c, d))
  if first.caravan < second.caravan { Crossing { first, second } } else { none }
}

fn read_camel(caravan: u8, place: u8) -> Camel? {
  if caravan is not '1'..='4' or place is not '1'..='4' { return none }
  Camel { caravan: Int(caravan - '1'), place: Int(place - '1') }
}
