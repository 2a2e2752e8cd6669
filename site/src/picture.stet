// Draws a scene, inside an <svg> of the layout's size.
import ./field { Camel, Field, camel_at, camels_in_caravan }
import ./figures { CamelFigure, Slab, Stall }
import ./layout { Scene }
import ./scenery { Scenery }
import ./teams { team }

// `overlay` is drawn over the camels, but under every letter. With no orders, there's no market.
pub view Picture(scene: Scene, orders: read Field?, overlay: view() = view() {}) {
  live caravans = List.filled_by(scene.poses.size, i => Int(i))
  live back_to_front = @caravans.sorted_by(caravan => scene.poses[caravan].y)

  <Scenery/>
  <Gate/>
  for caravan in @caravans {
    <g style.color={team(caravan).color}>
      <Route caravan={caravan} path={scene.route(caravan)}/>
    </g>
  }
  for caravan in @back_to_front {
    <g style.color={team(caravan).color}>
      for place in 0..camels_in_caravan {
        <CamelFigure feet={scene.feet(Camel { caravan, place })} is_leader={place == 0}/>
      }
    </g>
  }
  overlay()

  // The stalls and the slabs come last, so that no camel or scribble ever hides a letter.
  for caravan in @caravans {
    ordered = orders else continue
    <g style.color={team(caravan).color}>
      <Stall
        y={layout.lane_y(caravan, scene.poses.size)}
        order={ordered.word(caravan)}
        carried={scene.field.word(caravan)}
      />
    </g>
  }
  for index, letter in scene.field.letters key index {
    camel = camel_at(index)
    is_in_air = scene.toss is some(toss) and toss.crossing.passes_to(camel) != camel
    <g class="load-{index}" style.color={team(camel.caravan).color}>
      <Slab
        center={scene.slab(camel)}
        letter={letter}
        is_right={orders?.letter(camel) == letter and not is_in_air}
      />
    </g>
  }
}

view Route(caravan: Int, path: Str) {
  <path class="track" d={path}/>
  <path id="route-{caravan}" class="route" d={path}/>
}

view Gate() {
  <g transform="translate({layout.gate_x + 6.0} 0)">
    <path class="gate-line" d="M 0 140 V {layout.height}"/>
    <path class="pole" d="M -58 132 V 44 M 58 136 V 44"/>
    <path
      class="banner"
      d="M -58 50 Q 0 58 58 50 V 80 Q 30 84 10 84 L 0 96 L -10 84 Q -30 84 -58 80 Z"
    />
    <text class="banner-text" y="74">"CROSSING"</text>
  </g>
}
