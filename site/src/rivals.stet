// The runs that friends have sent, of which each round keeps the shortest.
import json { Json }
import ./entry { Entry }
import ./field { Crossing }
import ./link
import ./round { Round }
import ./run { Run }

// A run is saved as its link wrote it, which is compact, and is checked again whenever it's shown.
// Rivals aren't restated as a logbook is, so `entered` may have an earlier word list's record, and
// has to be compared by `is_same_round`.
data Challenge { entered: Entry, crossings: Text }
Challenge is Json

pub data Rivals { challenges: List<Challenge> = [] }
pub Rivals is Json

// `played` is the entry's round.
pub fn Rivals.rival(self, entered: Entry, played: Round) -> Run? {
  // Whatever was saved, no rival is shown that doesn't really win this round.
  claim if result is some(theirs) { theirs.round == played and theirs.is_won() }

  saved = try @challenges.first_where(challenge => challenge.entered.is_same_round(entered))
  run_of(played, saved.crossings)
}

// Takes in a link's run. Returns false if it's dropped.
pub fn Rivals.meet(edit self, entered: Entry, played: Round, crossings: Str) -> Bool {
  spec offered = run_of(played, crossings)
  spec earlier = (old self).rival(entered, played)
  claim result == (offered is not none)
  claim @rival(entered, played) == match (earlier, offered) {
    (some(kept), some(latest)) => if latest.plan.size < kept.plan.size { offered } else { earlier }
    (none, _) => offered
    (_, none) => earlier
  }

  claim every other: Entry {
    every its_round: Round {
      if not other.is_same_round(entered) {
        @rival(other, its_round) == (old self).rival(other, its_round)
      }
    }
  }

  challenger = run_of(played, crossings) else return false
  if @rival(entered, played) is some(held) and held.plan.size <= challenger.plan.size {
    return true
  }

  @forget(entered)
  @challenges.push(Challenge { entered, crossings })
  true
}

pub fn Rivals.forget(edit self, entered: Entry) {
  @challenges.retain(challenge => not challenge.entered.is_same_round(entered))
}

// Adds this tab's changes since `base` to a newer save.
pub fn Rivals.merged(self, base: Rivals, theirs: Rivals) -> Rivals? {
  var both = theirs
  both.challenges.retain(held => @challenges.has(held) or not base.challenges.has(held))
  for met in @challenges {
    // Both runs were checked as they came, and each crossing is written in as many bytes.
    is_beaten = both.challenges.any(held => {
      held.entered.is_same_round(met.entered) and held.crossings.size <= met.crossings.size
    })

    if is_beaten or base.challenges.has(met) { continue }
    both.forget(met.entered)
    both.challenges.push(met)
  }

  both
}

fn run_of(played: Round, crossings: Str) -> Run? {
  winning_run(played, try link.read_plan(crossings))
}

// Returns none if a crossing is refused, or the plan stops short of market or goes on after it.
fn winning_run(played: Round, plan: [Crossing]) -> Run? {
  claim if result is some(theirs) {
    theirs.round == played and theirs.plan == plan and ends_at_market(theirs)
  }

  theirs = run.following(played, plan)
  if theirs.plan.size == plan.size and theirs.fields.find(played.orders) == plan.size {
    theirs
  } else {
    none
  }
}

spec fn ends_at_market(theirs: Run) -> Bool {
  theirs.is_won()
    and every made in 0..theirs.plan.size { theirs.fields[made] != theirs.round.orders }
}

// A run that was won comes through its link's `run` exactly as it was played.
pub proof fn sent_run_arrives(sent: Run) {
  require ends_at_market(sent) and link.is_writable(sent.plan)
  claim run_of(sent.round, link.plan_text(sent.plan)) == sent

  proof run.resumes_as_saved(sent)
}
