// The clock that every animation goes by, and the toss of a crossing's two slabs.
import ./field { Crossing }
import ./layout { Toss }
import ./saves

const toss_milliseconds = 700.0

pub var toss: Toss? = none

pub fn prefers_stillness() -> Bool { Window.matches_media("(prefers-reduced-motion: reduce)") }

// A save waits for a quiet moment, and a slow device has none while it's animating.
pub fn next_frame() -> F64 {
  await until not saves.is_saving
  await Window.next_frame()
}

// This is only for show. The crossing has been made already, so play can go on meanwhile.
pub action toss_slabs(crossing: Crossing) {
  restart if running

  @toss = Toss { crossing, progress: 0.0 }
  start = await next_frame()
  while not prefers_stillness() {
    progress = (await next_frame() - start) / toss_milliseconds
    if progress >= 1.0 { break }
    @toss = Toss { crossing, progress }
  }

  @toss = none
}

pub fn drop_toss() {
  toss_slabs.stop()
  @toss = none
}
