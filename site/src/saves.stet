// What the browser keeps between visits.
import json { Json }
import storage
import ./entry { Entry }
import ./friendly { Friendly }
import ./logbook { Bookmark, Logbook }
import ./medals { Medal }

// The best medal that has been won in each round, by `Entry.medal_key`.
data Cabinet { best: Map<Text, Medal> = Map() }
Cabinet is Json

live logbook_slot = storage.slot("dunes.bookmark", Logbook {})
live cabinet_slot = storage.slot("dunes.cabinet", Cabinet {})

pub live runs = @logbook_slot.value

pub fn note(latest: Bookmark) {
  @logbook_slot.change(it => it.note(latest))
  retry_medals()
}

pub fn visit(entered: Entry) { @logbook_slot.change(it => it.visit(entered)) }

// These two go by the newest save, which may be another tab's that this one hasn't heard of.
pub fn erase(entered: Entry) -> Bookmark {
  erased = @logbook_slot.change(it => it.erase(entered))
  retry_medals()
  erased
}

pub fn bring_back(erased: Bookmark) -> Bool {
  is_back = @logbook_slot.change(it => it.bring_back(erased))
  retry_medals()
  is_back
}

pub fn remove(removed: Friendly, open: Entry) {
  key = removed.name()
  @logbook_slot.change(it => it.remove(removed, open))
  @cabinet_slot.change(it => it.best.retain((other, _) => other != key))
}

// A slot holds on to a medal that it couldn't store, but only tries again at its next change.
fn retry_medals() {
  if @cabinet_slot.has_failed {
    @cabinet_slot.change(_ => {})
  }
}

pub fn medal_at(key: Str) -> Medal? { @cabinet_slot.value.best.get(key) }

pub fn award(entered: Entry, medal: Medal) {
  key = entered.medal_key() else return
  @cabinet_slot.change(it => it.best[key] = medals.best(it.best.get(key), medal))
}
