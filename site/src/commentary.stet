// What the commentator says. Each remark depends only on the run, so a replay gets the same ones.
import ./field { Camel, Crossing }
import ./journey { Journey }
import ./round { Round }
import ./run { Run }
import ./teams { team }

const patter: List<Text> = [
  "Lovely soft feet through the exchange.",
  "Not a grain of salt spilled. That's coaching.",
  "The crowd, both of them, are on their feet.",
  "You can't teach that. Well, you can, but it takes ages.",
  "A little spitting at the handover, but the referee waves play on.",
  "They'll be talking about that one at the well tonight.",
  "Textbook. I don't know which textbook.",
]

pub fn welcome(venue: Str, round: Round) -> Text {
  "We're live from {venue}! Each caravan has to reach its stall as the word that was ordered."
    + " The record is {round.record().with_noun("crossing", "crossings")}, and it can't be done in fewer."
}

pub fn directions(crossings_left: Int) -> Text {
  "A local guide has stepped in and lined up the camels. She says that the market is"
    + " {crossings_left.with_noun("crossing", "crossings")} away, counting this one."
}

pub fn lost(range: Int) -> Text {
  "The guide is shaking her head. The market is more than {range} crossings away,"
    + " and she advises undoing a few."
}

pub fn comeback(crossings: Int) -> Text {
  "The stewards have overruled the restart! The run is back, just as it stood after"
    + " {crossings.with_noun("crossing", "crossings")}."
}

// The setter's walk has no orders to speak of.
pub fn setting(walk: Run) -> Text {
  if walk.plan.is_empty() {
    return "A new course is being laid out! Wherever these caravans stop, their words can be the orders."
  }

  "{play(walk, walk.plan.size - 1)} The course-setter makes a note."
}

pub fn summing_up(attempt: Run, slab: Journey) -> Text {
  letter = Char(attempt.round.start.letter(slab.origin()))
  "Just look at the route of that {letter}: from {slab.camels.map(title).join(" to ")}."
    + " It changed camels {times(slab.changes())}, and never once complained."
}

// The call of one crossing, which is given by its position in the run's plan.
pub fn call(attempt: Run, step: Int) -> Text {
  var notes = [travel_note(attempt, step), order_note(attempt, step)].filter_map(note => note)
  if blunder_note(attempt, step) is some(note) { notes.insert(0, note) }
  if notes.is_empty() {
    notes.push(patter[(step + Int(attempt.round.start.letters[0])) % patter.size])
  }

  "{play(attempt, step)} {notes.join(" ")}"
}

fn play(attempt: Run, step: Int) -> Text {
  (before, after) = (attempt.fields[step], attempt.fields[step + 1])
  Crossing { first, second } = attempt.plan[step]
  "{before.text(first.caravan)} and {before.text(second.caravan)} {meeting(first.place, second.place)},"
    + " and walk on as {after.text(first.caravan)} and {after.text(second.caravan)}."
}

table meeting(first_place: Int, second_place: Int) -> Str {
  0      | 0      => "meet nose to nose"
  3      | 3      => "brush tail to tail"
  0 or 3 | 0 or 3 => "pass nose to tail"
  1 or 2 | 1 or 2 => "bump hump to hump"
  _      | _      => "cut across each other"
}

fn blunder_note(attempt: Run, step: Int) -> Text? {
  after = attempt.fields[step + 1]
  if after == attempt.fields[step] {
    return "Perfectly legal, perfectly pointless, and it counts."
  }

  if step > 0 and after == attempt.fields[step - 1] { return "They've traded straight back!" }
  none
}

// Speaks of one of the crossing's slabs, once its changes of camel are worth a mention.
fn travel_note(attempt: Run, step: Int) -> Text? {
  require 0 <= step < attempt.plan.size

  // The letter and the count are both that slab's.
  spec subject = busier_slab(attempt.plan[..step + 1])
  spec name = Char(attempt.round.start.letter(subject.origin()))
  claim match result {
    some(note) => note.starts_with("The {name} has now changed camels {times(subject.changes())}")
    none => subject.changes() < 2
  }

  so_far = attempt.plan[..step + 1]
  slab = busier_slab(so_far)
  proof journey.carrier_has_the_letter(attempt, so_far, slab.origin(), so_far.size)
  if slab.changes() < 2 { return none }
  letter = Char(attempt.fields[step + 1].letter(slab.carrier()))
  "The {letter} has now changed camels {times(slab.changes())}{ride_clause(slab)}!"
}

// Whichever slab of the plan's last crossing has changed camels more often.
fn busier_slab(plan: [Crossing]) -> Journey {
  require not plan.is_empty()

  spec latest = plan[plan.size - 1]
  claim result.is_true_of(plan)
  claim result.carrier() == latest.first or result.carrier() == latest.second

  crossing = plan[plan.size - 1]
  slabs = [journey.ending_on(crossing.first, plan), journey.ending_on(crossing.second, plan)]
  slabs.max_by(one => (one.changes(), one.latest_ride() is not none)) else panic("there are two")
}

fn ride_clause(slab: Journey) -> Text {
  (from, stranger, to) = slab.latest_ride() else return ""
  ", hitching a ride with {title(stranger)} to get from {title(from)} to {title(to)}"
}

fn order_note(attempt: Run, step: Int) -> Text? {
  (before, after, orders) = (attempt.fields[step], attempt.fields[step + 1], attempt.round.orders)
  if after == orders { return "And that's every order filled!" }
  if after == before { return none }

  camels = [attempt.plan[step].first, attempt.plan[step].second]
  match camels.filter(camel => after.word(camel.caravan) == orders.word(camel.caravan)) {
    [camel] => "That's just what {title(camel)}'s buyer ordered."
    [_, _] => "Two orders filled in one crossing!"
    else => {
      giver =
        try camels.first_where(camel => before.word(camel.caravan) == orders.word(camel.caravan))
      "{title(giver)} had the right word, and gave it away. Brave."
    }
  }
}

fn title(camel: Camel) -> Text { team(camel.caravan).title }

fn times(count: Int) -> Text {
  match count {
    1 => "once"
    2 => "twice"
    3 => "three times"
    4 => "four times"
    5 => "five times"
    else => "{count} times"
  }
}
