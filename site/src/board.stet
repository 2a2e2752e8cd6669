// A run, with the camels that are lined up for its next crossing. The round in play has a board,
// and so has a round that's being set.
import ./field { Camel, Crossing }
import ./picks { Picks }
import ./run { Run }

pub type Board { pub readonly attempt: Run, pub readonly picks: Picks }

// `toggle` lets a camel go if it's lined up, and otherwise picks it.
pub type Move = pick(Camel) | toggle(Camel) | clear_picks | cross | undo

pub type Outcome = nothing | picks_changed | crossed(Crossing) | undone(Crossing)

pub fn Board.new(take attempt: Run) -> Board { Board { attempt, picks: Picks() } }

pub fn Board.can_cross(self) -> Bool {
  @picks.crossing() is some(crossing) and @attempt.field().allows(crossing)
}

pub fn Board.make(edit self, move: Move) -> Outcome {
  // Cross makes a crossing exactly when its button is on.
  claim (result is :crossed(_)) == (move == :cross and (old self).can_cross())

  // It's the crossing that was previewed, and nothing but Cross and Undo changes the run.
  claim match result {
    :nothing => identical(self, old self)
    :picks_changed => @attempt == old @attempt
    :crossed(made) =>
      (old @picks).crossing() == made and @attempt.plan == old @attempt.plan + [made]
    :undone(latest) => move == :undo and @attempt.plan + [latest] == old @attempt.plan
  }

  match move {
    :toggle(camel) if @picks.camels.has(camel) => @picks.release(camel.caravan)
    :pick(camel) | :toggle(camel) => @picks.pick(camel)
    :clear_picks => @picks = Picks()
    :cross => {
      crossing = @picks.crossing() else return :nothing
      if not @attempt.cross(crossing) { return :nothing }
      @picks = Picks()
      return :crossed(crossing)
    }
    :undo => {
      crossing = @attempt.undo() else return :nothing
      @picks = Picks()
      return :undone(crossing)
    }
  }

  :picks_changed
}
