// The keyboard's shortcuts.
import widgets/shortcuts { Command }
import ./field { Camel, Caravan, Place }
import ./game
import ./playback
import ./teams { team }

pub type Shortcut = choose(Caravan) | slide(places: Int) | cross | clear | undo | guide | end_replay

pub fn commands() -> List<Command<Shortcut>> {
  choices = List.filled_by(game.carried.caravan_count(), caravan => {
    Command {
      id: Shortcut.choose(caravan),
      label: "Choose {team(caravan).title}",
      keys: "{caravan + 1}",
    }
  })

  choices + [
    Command { id: Shortcut.slide(1), label: "Slide it left", keys: "left" },
    Command { id: Shortcut.slide(-1), label: "Slide it right", keys: "right" },
    Command { id: Shortcut.cross, label: "Cross", keys: "c" },
    Command { id: Shortcut.clear, label: "Let both caravans go", keys: "escape" },
    Command { id: Shortcut.undo, label: "Undo", keys: "u" },
    Command { id: Shortcut.guide, label: "Ask the guide", keys: "g" },
  ]
}

// A replay takes only Escape, so the arrows reach its slider and the run behind it can't change.
pub fn available() -> List<Command<Shortcut>> {
  if game.setting is not none { return commands().filter(command => command.id != :guide) }
  if playback.tape is none { return commands() }
  [Command { id: Shortcut.end_replay, label: "Back to live", keys: "escape" }]
}

pub fn run(shortcut: Shortcut) {
  match shortcut {
    :choose(caravan) => choose(caravan)
    :slide(places) => slide(places)
    :cross => game.cross()
    :clear => game.clear_picks()
    :undo => game.undo()
    :guide => game.ask_guide()
    :end_replay => playback.end()
  }
}

// A caravan that's already at the gate stays as it is, and becomes the one that the arrows slide.
fn choose(caravan: Caravan) {
  at_gate = game.picked.camels.first_where(camel => camel.caravan == caravan)
  game.pick(at_gate else Camel { caravan, place: 0 })
}

fn slide(places: Int) {
  camel = game.picked.camels.last() else return
  place = Place.of(camel.place + places) else return
  game.pick(Camel { ..camel, place })
}
