// The live picture, and the handles by which its camels are picked.
import ./field { Camel, camel_at }
import ./game
import ./layout { Scene }
import ./picture { Picture }
import ./teams { team }

live scene = Scene {
  field: game.carried,
  poses: layout.lined_up(game.carried.caravan_count(), game.picked.camels),
}

pub view Stage() {
  <svg
    class="stage"
    viewBox="0 0 {layout.width} {layout.height}"
    role="group"
    aria-label="The dunes"
  >
    <g aria-hidden="true"><Picture scene={@scene} orders={game.orders}/></g>
    if not game.is_won {
      for index in 0..game.carried.letters.size { <Handle camel={camel_at(index)}/> }
    }
  </svg>
}

view Handle(camel: Camel) {
  live is_partner = game.partners.has(camel)

  <g
    id="camel-{camel.caravan}-{camel.place}"
    class="handle"
    class.partner={@is_partner}
    transform="translate({@scene.saddle(camel).text()})"
    role="button"
    tabindex="0"
    aria-label="{Char(game.carried.letter(camel))}, {team(camel.caravan).title} camel {camel.place + 1}"
    aria-pressed={game.picked.camels.has(camel)}
    on.click={game.toggle(camel)}
    on.keydown.enter={game.toggle(camel)}
    on.keydown.space.prevent={game.toggle(camel)}
  >
    <rect class="reach" x="-64" y="-34" width={layout.camel_spacing} height="126"/>
    <rect class="ring" x="-35" y="-35" width="70" height="69" rx="12"/>
    if @is_partner { <path class="pointer" d="M -11 -47 h 22 l -11 15 Z"/> }
  </g>
}
