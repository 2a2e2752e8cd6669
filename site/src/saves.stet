// What the browser keeps between visits.
import json { Json }
import storage
import ./logbook { Bookmark }
import ./medals { Medal }

// The best medal that has been won at each venue.
data Cabinet { best: Map<Text, Medal> = Map() }
Cabinet is Json

live bookmark_slot = storage.slot("dunes.bookmark", Bookmark {})
live cabinet_slot = storage.slot("dunes.cabinet", Cabinet {})

pub fn bookmark() -> Bookmark { @bookmark_slot.value }
pub fn set_bookmark(latest: Bookmark) { @bookmark_slot.set(latest) }

pub fn medal_at(venue: Str) -> Medal? { @cabinet_slot.value.best.get(venue) }

pub fn award(venue: Str, medal: Medal) {
  @cabinet_slot.change(it => it.best[venue] = medals.best(it.best.get(venue), medal))
}
