// The live picture, in which camels are picked and caravans are slid along their routes.
import ./animation
import ./ceremony { Ceremony }
import ./dunes
import ./field { Camel, camel_at }
import ./layout { Point, Pose, Scene }
import ./picture { Picture }
import ./teams { team }

// A press that moves fewer pixels than this is a click. Chromium lets a tap wander this far.
const drag_threshold = 15.0

// A camel that a pointer is holding. `leader_x` is where its caravan was when it was pressed, and
// `slid_to` is none until the press has become a drag.
data Grip { camel: Camel, pointer: Int, pressed_x: F64, leader_x: F64, slid_to: F64? = none }

pub view Stage() {
  var poses = layout.setting_out(dunes.carried.caravan_count())
  var grip: Grip? = none
  var was_dragged = false

  live targets = destinations(@grip)
  live scene = Scene { field: dunes.carried, poses: @poses, toss: animation.toss }

  task walk {
    run while @poses != @targets

    var last_frame = await animation.next_frame()
    loop {
      now = await animation.next_frame()
      @poses = if animation.prefers_stillness() {
        @targets
      } else {
        layout.walked(@poses, @targets, (now - last_frame) / 1000.0)
      }

      last_frame = now
    }
  }

  // A key can make a crossing, or take one back, while a caravan is being held.
  task end_drag {
    restart on dunes.attempt.plan.size

    @grip = none
  }

  fn press(camel: Camel, event: PointerEvent) {
    if event.button != 0 { return }
    @was_dragged = false
    @grip = Grip {
      camel,
      pointer: event.id,
      pressed_x: event.client_x,
      leader_x: @poses[camel.caravan].x,
    }
  }

  fn slide(event: PointerEvent) {
    held = @grip else return
    moved = event.client_x - held.pressed_x
    if event.id != held.pointer or (held.slid_to is none and moved.abs() < drag_threshold) {
      return
    }

    x = layout.within_reach(held.leader_x + moved * layout.height / event.height)
    dunes.make(:pick(Camel { caravan: held.camel.caravan, place: layout.place_at_gate(x) }))
    @grip = Grip { ..held, slid_to: x }
    @was_dragged = true
  }

  fn let_go(event: PointerEvent) {
    if @grip?.pointer == event.id { @grip = none }
  }

  // The browser sends a click at the end of a drag too, which mustn't undo the slide.
  fn click(camel: Camel) {
    if not @was_dragged { dunes.make(:toggle(camel)) }
    @was_dragged = false
  }

  <svg
    class="stage"
    viewBox="0 0 {layout.width} {layout.height}"
    role="group"
    aria-label="The dunes"
    on.pointermove={slide(event)}
    on.pointerup={let_go(event)}
    on.pointercancel={let_go(event)}
  >
    <g aria-hidden="true"><Picture scene={@scene} orders={dunes.coverage.orders}/></g>
    if dunes.coverage.medal is some(medal) {
      <Ceremony medal={medal} crossings={dunes.attempt.plan.size}/>
    } else {
      for index in 0..dunes.carried.letters.size {
        camel = camel_at(index)
        <Handle
          camel={camel}
          center={@scene.saddle(camel)}
          on.pointerdown={press(camel, event)}
          on.pointermove={}
          on.click={click(camel)}
        />
      }
    }
  </svg>
}

// Where the caravans are walking to.
fn destinations(grip: Grip?) -> List<Pose> {
  count = dunes.carried.caravan_count()
  if animation.toss is some(toss) and dunes.picked.camels.is_empty() {
    return layout.lined_up(count, [toss.crossing.first, toss.crossing.second])
  }

  if dunes.coverage.medal is not none { return layout.at_market(count) }
  var poses = layout.lined_up(count, dunes.picked.camels)
  if grip is some(held) and held.slid_to is some(x) { poses[held.camel.caravan].x = x }
  poses
}

view Handle(camel: Camel, center: Point, ...g) {
  live is_partner = dunes.partners.has(camel)
  live name =
    "{Char(dunes.carried.letter(camel))}, {team(camel.caravan).title} camel {camel.place + 1}"

  <g
    id="camel-{camel.caravan}-{camel.place}"
    class="handle"
    class.partner={@is_partner}
    transform="translate({center.text()})"
    role="button"
    tabindex="0"
    aria-label={if @is_partner { "{@name}, can trade" } else { @name }}
    aria-pressed={dunes.picked.camels.has(camel)}
    on.keydown.enter={if not event.repeat { dunes.make(:toggle(camel)) }}
    on.keydown.space.prevent={if not event.repeat { dunes.make(:toggle(camel)) }}
    ...
  >
    <rect class="reach" x="-64" y="-38" width={layout.camel_spacing} height="128"/>
    <rect class="ring" x="-35" y="-35" width="70" height="69" rx="12"/>
    if @is_partner { <path class="pointer" d="M -11 -47 h 22 l -11 15 Z"/> }
  </g>
}
