// The runs that a player has under way, one for each round.
import json { Json }
import ./entry { Entry }
import ./field { Crossing }

// A run is saved as its crossings, which are put through the rules again when it's resumed, so no
// save can bring in a field that play couldn't reach.
pub data Bookmark {
  entered: Entry = :championship(0),
  plan: List<Crossing> = [],
  was_guided: Bool = false,
}

pub Bookmark is Json

// A round that hasn't been begun has no bookmark here, so drawing wild cards doesn't fill it up.
pub data Logbook { last_played: Entry = :championship(0), begun: List<Bookmark> = [] }

pub Logbook is Json {
  is_saved = true
  version = 2
  fn upgrade(take old: Bookmark) -> Logbook { Logbook { last_played: old.entered, begun: [old] } }
}

pub fn Logbook.bookmark(self, entered: Entry) -> Bookmark {
  claim result.entered == entered

  @begun.first_where(saved => saved.entered == entered) else Bookmark { entered }
}

pub fn Logbook.note(edit self, latest: Bookmark) {
  claim @bookmark(latest.entered) == latest and @last_played == latest.entered

  // Saving one round's run never costs a player the run in another.
  claim every other: Entry {
    if other != latest.entered { @bookmark(other) == (old self).bookmark(other) }
  }

  @last_played = latest.entered
  @begun.retain(saved => saved.entered != latest.entered)
  if latest.was_guided or not latest.plan.is_empty() { @begun.push(latest) }
}
