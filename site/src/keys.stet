// The keyboard's shortcuts.
import widgets/shortcuts { Command }
import ./dunes
import ./field { Camel, Caravan, Place }
import ./game
import ./playback
import ./teams { team }

pub type Shortcut = choose(Caravan) | slide(places: Int) | cross | clear | undo | guide | end_replay

pub fn commands() -> List<Command<Shortcut>> {
  choices = List.filled_by(dunes.carried.caravan_count(), caravan => {
    Command {
      id: Shortcut.choose(caravan),
      label: "Choose {team(caravan).title}",
      keys: "{caravan + 1}",
    }
  })

  choices + [
    Command { id: Shortcut.slide(1), label: "Slide it left", keys: "left" },
    Command { id: Shortcut.slide(-1), label: "Slide it right", keys: "right" },
    Command { id: Shortcut.cross, label: "Cross", keys: "c" },
    Command { id: Shortcut.clear, label: "Let both caravans go", keys: "escape" },
    Command { id: Shortcut.undo, label: "Undo", keys: "u" },
    Command { id: Shortcut.guide, label: "Ask the guide", keys: "g" },
  ]
}

// A replay takes only Escape, so the arrows reach its slider and the run behind it can't change.
pub fn available() -> List<Command<Shortcut>> {
  if playback.tape is not none {
    return [Command { id: Shortcut.end_replay, label: "Back to live", keys: "escape" }]
  }

  commands().filter(command => command.id != :guide or dunes.coverage.has_guide)
}

pub fn run(shortcut: Shortcut) {
  match shortcut {
    :choose(caravan) => choose(caravan)
    :slide(places) => slide(places)
    :cross => dunes.make(:cross)
    :clear => dunes.make(:clear_picks)
    :undo => dunes.make(:undo)
    :guide => game.ask_guide()
    :end_replay => playback.end()
  }
}

// A caravan that's already at the gate stays as it is, and becomes the one that the arrows slide.
fn choose(caravan: Caravan) {
  at_gate = dunes.picked.camels.first_where(camel => camel.caravan == caravan)
  dunes.make(:pick(at_gate else Camel { caravan, place: 0 }))
}

fn slide(places: Int) {
  camel = dunes.picked.camels.last() else return
  place = Place.of(camel.place + places) else return
  dunes.make(:pick(Camel { ..camel, place }))
}
