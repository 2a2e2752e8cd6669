// The state of the game in progress.
import ./championship
import ./field { Camel }
import ./picks { Picks }
import ./run { Run }

pub var fixture = championship.fixtures[0]
pub var attempt = Run(championship.fixtures[0].round)
pub var picked = Picks()

pub live carried = @attempt.field()
pub live orders = @attempt.round.orders
pub live is_won = @attempt.is_won()
pub live can_cross = @picked.crossing() is some(crossing) and @carried.allows(crossing)

pub live partners: List<Camel> = if @picked.camels is [camel] {
  @carried.partners(camel)
} else {
  []
}

pub fn toggle(camel: Camel) {
  if @picked.camels.has(camel) { @picked.release(camel.caravan) } else { @picked.pick(camel) }
}

pub fn cross() {
  crossing = @picked.crossing() else return
  if not @attempt.cross(crossing) { return }
  @picked = Picks()
}

pub fn undo() {
  if @attempt.undo() is none { return }
  @picked = Picks()
}

pub fn start_over() {
  @attempt = Run(@fixture.round)
  @picked = Picks()
}
