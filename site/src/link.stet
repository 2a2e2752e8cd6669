// A round as the query of a link, such as from=SALT-MOLE-ROPE&to=MALT-POLE-ROSE&run=1121-2133.
import url
import ./field { Camel, Crossing, Field }
import ./friendly { Refusal }
import ./round { Round }
import ./run { Run }

pub fn query_of(attempt: Run) -> Text {
  puzzle = "from={attempt.round.start.spelled("-")}&to={attempt.round.orders.spelled("-")}"
  if attempt.is_won() { "{puzzle}&run={plan_text(attempt.plan)}" } else { puzzle }
}

// The round that a query names, or none if it isn't a link to one.
pub fn round_in(query: Str) -> Round? {
  // Whatever the link says, its round is one that could have been set.
  claim if succeeds and result is some(linked) { 1 <= linked.record() <= 8 }

  (from, to) = (parameter(query, "FROM"), parameter(query, "TO"))
  if from is none and to is none and crossings_in(query) is none { return none }
  (some(start), some(orders)) = (from, to) else fail Refusal.incomplete
  friendly.round_of(read_field(start), read_field(orders))
}

pub fn crossings_in(query: Str) -> Text? { parameter(query, "RUN") }

// The value is raised again, since decoding an escape can give a small letter.
fn parameter(query: Str, name: Str) -> Text? {
  url.find_param(query.upper_ascii(), name).map(value => value.upper_ascii())
}

fn read_field(text: Str) -> Field {
  friendly.field_of(text.split('-').list().map(word => Text(word)))
}

// Each crossing is caravan, camel, caravan, camel, counted from 1.
pub fn plan_text(plan: [Crossing]) -> Text { plan.map(crossing_text).join("-") }

fn crossing_text(crossing: Crossing) -> Text {
  Crossing { first, second } = crossing
  "{first.caravan + 1}{first.place + 1}{second.caravan + 1}{second.place + 1}"
}

// Returns none if it's malformed.
pub fn read_plan(text: [u8]) -> List<Crossing>? {
  var plan = List<Crossing>()
  for digits in text.split('-') { plan.push(try read_crossing(digits)) }
  plan
}

fn read_crossing(digits: [u8]) -> Crossing? {
  [a, b, c, d] = digits else return none
  (first, second) = (try read_camel(a, b), try read_camel(c, d))
  if first.caravan < second.caravan { Crossing { first, second } } else { none }
}

fn read_camel(caravan: u8, place: u8) -> Camel? {
  if caravan is not '1'..='4' or place is not '1'..='4' { return none }
  Camel { caravan: Int(caravan - '1'), place: Int(place - '1') }
}
