// What's kept of a run between visits.
import json { Json }
import ./entry { Entry }
import ./field { Crossing }

// A run is saved as its crossings, which are put through the rules again when it's resumed, so no
// save can bring in a field that play couldn't reach.
pub data Bookmark {
  entered: Entry = :championship(0),
  plan: List<Crossing> = [],
  was_guided: Bool = false,
}

pub Bookmark is Json
