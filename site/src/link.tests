import ./championship { fixtures }
import ./entry
import ./helpers { wander }
import ./rivals { Rivals }
import ./run

type Choices = List<u8> where it.size <= 6

test "a link carries any round that's set, and the setter's run, in either case" (
  choices: Choices,
) {
  set_time_limit(120s)
  start = each(fixtures[0].start, fixtures[10].start, Field("SALT SALT MOLE"))
  walk = wander(run.walk_from(start), choices)
  if walk.field() == start { return }
  made = friendly.round_of(start, walk.field())
  arrival = walk.fields.find(made.orders) else panic("the walk ends there")
  sent = run.following(made, walk.plan[..arrival])
  for query in [query_of(sent), query_of(sent).lower_ascii(), query_of(sent).upper_ascii()] {
    expect round_in(query) == made
    var rivals = Rivals {}
    expect rivals.meet(entry.of(made), made, crossings_in(query) else "")
    expect rivals.rival(entry.of(made), made) == sent
  }
}

test "each championship round's link is that round" {
  for index, fixture in fixtures {
    linked = round_in(query_of(Run(fixture.round()))) else panic("that's a link")
    expect entry.of(linked) == :championship(index)
  }
}

test "no query makes reading a link panic" (from: Text, crossings: Text) {
  _ = round_in("from={from}&to=MALT-POLE-ROSE") catch _ { none }
  _ = read_plan(crossings)
}

// A search among the words that trade most freely found none that are slower to solve.
test "the hardest links that are known get their answers" {
  set_time_limit(120s)
  expect round_in("from=TOTE-MIME-DALE-MORE&to=MOTE-IDLE-MATE-MORE") fails Refusal.too_far
  expect round_in("from=PINS-ROTE-DOTE-MALE&to=PINT-ROTE-DOTE-MALE") fails Refusal.other_letters
  expect round_in("from=PANS-COTS-DOTE-MARE&to=PANS-COST-RODE-MATE")?.record() == 8
}
