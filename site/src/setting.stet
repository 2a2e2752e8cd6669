// The walk of a round that's being set. It's never saved, and the run in play waits untouched.
import ./animation
import ./board { Board, Move }
import ./field { Field }
import ./friendly
import ./playback
import ./round { Round }
import ./run { Run }

pub var board: Board? = none

// This is by itself so that a pick doesn't solve the proposed round again.
pub live walk: Run? = @board?.attempt

// The round that the setter would have if the words now carried were its orders, if it may be set.
pub live proposed: Round? = if @walk is some(walk) {
  friendly.round_of(walk.round.start, walk.field()) catch _ { none }
} else {
  none
}

// It's none if the setter has walked beyond the longest record.
pub live record: Int? = if @walk is some(walk) and walk.field() == walk.round.start {
  0
} else {
  @proposed?.record()
}

pub fn begin(start: Field) {
  playback.end()
  animation.drop_toss()
  @board = Board(run.walk_from(start))
}

pub fn make(move: Move) {
  outcome = if edit @board is some(board) { board.make(move) } else { return }
  if outcome is :crossed(crossing) | :undone(crossing) { animation.toss_slabs(crossing) }
}

pub fn end() {
  if @board.take() is not none { animation.drop_toss() }
}
