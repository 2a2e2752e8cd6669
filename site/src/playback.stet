// Which run is being replayed in place of the live picture, if any.
import ./run { Run }

// The run is a copy, so a replay goes on whatever another tab does to the run in play.
pub data Tape { attempt: Run, is_rivals: Bool }

pub var tape: Tape? = none

pub fn begin(attempt: Run, is_rivals: Bool = false) {
  if not attempt.plan.is_empty() { @tape = Tape { attempt, is_rivals } }
}

pub fn end() { @tape = none }
