// A replay as a function of time, so that it can be paused and wound to any moment. Time is counted
// in crossings, so 1.5 is the middle of the second.
import ./layout { Scene, Toss, smooth }
import ./run { Run }

// The moments of one crossing.
const lined_up_at = 0.3
const thrown_at = 0.5
const caught_at = 0.75

// `step` is the position in the plan of the crossing that's showing, and `made` is how many have
// happened, which includes that one once its slabs are thrown.
pub data Frame { scene: Scene, step: Int, made: Int, is_meeting: Bool }

pub fn frame_at(attempt: Run, time: F64) -> Frame {
  require not attempt.plan.is_empty()

  step = time.floor().to_int_clamped(0, attempt.plan.size - 1)
  (crossing, moment) = (attempt.plan[step], time - F64(step))
  made = if moment >= thrown_at { step + 1 } else { step }

  count = attempt.round.start.caravan_count()
  closeness = smooth(min(moment / lined_up_at, (1.0 - moment) / (1.0 - caught_at)))
  meeting = layout.lined_up(count, [crossing.first, crossing.second])
  progress = (moment - thrown_at) / (caught_at - thrown_at)
  scene = Scene {
    field: attempt.fields[made],
    poses: layout.blend(layout.resting(count), meeting, closeness),
    toss: if 0.0 <= progress < 1.0 { Toss { crossing, progress } } else { none },
  }

  Frame { scene, step, made, is_meeting: closeness > 0.5 }
}
