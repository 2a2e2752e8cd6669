// The state of the game in progress.
import ./championship
import ./field { Camel, Crossing }
import ./layout { Toss }
import ./picks { Picks }
import ./run { Run }

const toss_milliseconds = 700.0

pub var fixture = championship.fixtures[0]
pub var attempt = Run(championship.fixtures[0].round)
pub var picked = Picks()
pub var toss: Toss? = none

pub live carried = @attempt.field()
pub live orders = @attempt.round.orders
pub live is_won = @attempt.is_won()
pub live can_cross = @picked.crossing() is some(crossing) and @carried.allows(crossing)

pub live partners: List<Camel> = if @picked.camels is [camel] {
  @carried.partners(camel)
} else {
  []
}

pub fn pick(camel: Camel) {
  if not @is_won { @picked.pick(camel) }
}

pub fn toggle(camel: Camel) {
  if @picked.camels.has(camel) { @picked.release(camel.caravan) } else { pick(camel) }
}

pub fn cross() {
  crossing = @picked.crossing() else return
  if not @attempt.cross(crossing) { return }
  @picked = Picks()
  toss_slabs(crossing)
}

pub fn undo() {
  crossing = @attempt.undo() else return
  @picked = Picks()
  toss_slabs(crossing)
}

pub fn start_over() {
  @attempt = Run(@fixture.round)
  @picked = Picks()
  toss_slabs.stop()
  @toss = none
}

pub fn prefers_stillness() -> Bool { Window.matches_media("(prefers-reduced-motion: reduce)") }

// This is only for show. The crossing has been made already, so play can go on meanwhile.
action toss_slabs(crossing: Crossing) {
  restart if running

  @toss = Toss { crossing, progress: 0.0 }
  start = await Window.next_frame()
  while not prefers_stillness() {
    progress = (await Window.next_frame() - start) / toss_milliseconds
    if progress >= 1.0 { break }
    @toss = Toss { crossing, progress }
  }

  @toss = none
}
