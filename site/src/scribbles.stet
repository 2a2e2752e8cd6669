// What the commentator draws over a replay: the routes of the two caravans that are meeting, and
// the journey so far of the slab that he's following.
import ./field { Crossing }
import ./journey { Journey }
import ./layout { Scene }
import ./marker

pub view RouteScribbles(scene: Scene, crossing: Crossing) {
  for caravan in [crossing.first.caravan, crossing.second.caravan] {
    <g class="scribbled-route" id="scribbled-route-{caravan}">
      <Stroke path={marker.route(scene, caravan)}/>
    </g>
  }
}

pub view JourneyScribbles(scene: Scene, slab: Journey) {
  live hops = marker.hops(scene, slab)

  <g class="followed"><Stroke path={marker.ring(scene.slab(slab.carrier()), 35.0)}/></g>
  for change, hop in @hops key change {
    <g class="hop" id="hop-{change + 1}"><Stroke path={marker.arrow(hop.shaft)}/></g>
  }

  // The numbers come after all the arrows, so that none is crossed out.
  for change, hop in @hops key change {
    <g class="hop-number" transform="translate({hop.number_at.text()})">
      <circle r="13"/>
      <text y="6">"{change + 1}"</text>
    </g>
  }
}

view Stroke(path: Str) {
  <path class="edge" pathLength="1" d={path}/>
  <path class="line" pathLength="1" d={path}/>
}
