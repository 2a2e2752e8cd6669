// What the commentator draws over a replay: the routes of the two caravans that are meeting, and
// the journey so far of the slab that he's following.
import ./field { Crossing }
import ./journey { Journey }
import ./layout { Scene }
import ./marker

pub view RouteScribbles(scene: Scene, crossing: Crossing) {
  for caravan in [crossing.first.caravan, crossing.second.caravan] {
    <g class="scribbled-route" id="scribbled-route-{caravan}">
      <Stroke path={marker.route(scene, caravan)}/>
    </g>
  }
}

pub view JourneyScribbles(scene: Scene, slab: Journey) {
  for change in 0..slab.changes() {
    (from, to) = (scene.saddle(slab.camels[change]), scene.saddle(slab.camels[change + 1]))

    // A hop that has been made before swings wider, so that both can be seen.
    bow = 58.0 + 32.0 * F64(slab.times_made_before(change))
    <g class="hop" id="hop-{change + 1}">
      <Stroke path={marker.hop(from, to, bow)}/>
      <g transform="translate({marker.along_arc(from, to, bow, 0.4).text()})">
        <circle r="13"/>
        <text y="6">"{change + 1}"</text>
      </g>
    </g>
  }
  <g class="followed"><Stroke path={marker.ring(scene.slab(slab.carrier()), 35.0)}/></g>
}

view Stroke(path: Str) {
  <path class="edge" pathLength="1" d={path}/>
  <path class="line" pathLength="1" d={path}/>
}
