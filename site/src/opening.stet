// The ways to open a round. A run that's left waits in the logbook until the player comes back to
// it, so the ways differ only in what becomes of a run that has been won.
import widgets/toasts
import ./championship { fixtures }
import ./entry { Entry }
import ./friendly
import ./game
import ./playback
import ./round { Round }
import ./saves
import ./setting
import ./wild_card { CaravanCount, Seed, first_fresh_seed, seed_count }

// Choosing a round is moving on from a win, even if it's to play the same round again.
pub fn open_clearing_win(chosen: Entry) {
  billed = chosen.fixture() else {
    toasts.show("That friendly can't be played with today's word list.", kind: :warning)
    return
  }

  show_round_in_play()
  game.clear_any_win()
  if chosen == game.entered { return }
  game.enter(chosen, billed, billed.round())
  game.save()
}

// Going back to the round in play, or setting it again, isn't moving on.
pub fn open_clearing_win_elsewhere(chosen: Entry) {
  if chosen == game.entered { show_round_in_play() } else { open_clearing_win(chosen) }
}

// A link never costs a run. It's only opened as the page loads, so there's no replay or setting.
pub fn open_keeping_win(linked: Round) {
  chosen = entry.of(linked)
  billed = if chosen is :championship(index) {
    fixtures[index]
  } else {
    friendly.fixture_of(linked)
  }

  game.enter(chosen, billed, linked)
  saves.visit(chosen)
}

pub fn open_next() { open_clearing_win(game.entered.next(fresh_seed())) }

pub fn open_wild_card(caravans: CaravanCount) {
  open_clearing_win(:wild_card(fresh_seed(), caravans))
}

pub fn open_proposed() {
  open_clearing_win_elsewhere(entry.of(setting.proposed else return))
}

fn show_round_in_play() {
  playback.end()
  setting.end()
}

fn fresh_seed() -> Seed {
  first_fresh_seed + Random.below(seed_count - first_fresh_seed)
}
