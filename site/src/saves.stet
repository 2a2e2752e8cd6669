// What the browser keeps between visits.
import json { Json }
import storage
import ./entry { Entry }
import ./friendly { Friendly }
import ./logbook { Bookmark, Logbook }
import ./medals { Medal }
import ./rivals { Rivals }
import ./round { Round }
import ./run { Run }

// The best medal that has been won in each round, by `Entry.medal_key`.
data Cabinet { best: Map<Text, Medal> = Map() }
Cabinet is Json

live logbook_slot =
  storage.slot("dunes.bookmark", Logbook(), from_text: read_logbook, shows_notice: false)
live cabinet_slot = storage.slot("dunes.cabinet", Cabinet {}, shows_notice: false)

// A link's run may be of any length, so one that's too long to store mustn't hold up the logbook.
live rivals_slot = storage.slot("dunes.rivals", Rivals {}, shows_notice: false)

pub live runs = @logbook_slot.value
pub live has_failed = @logbook_slot.has_failed or @cabinet_slot.has_failed or @rivals_slot.has_failed

fn read_logbook(text: Str) -> Logbook? { (try json.try_decode<Logbook>(text)).restated() }

pub fn note(latest: Bookmark) {
  @logbook_slot.change(it => it.note(latest))
  retry_other_slots()
}

pub fn visit(entered: Entry) { @logbook_slot.change(it => it.visit(entered)) }

// These two go by the newest save, which may be another tab's that this one hasn't heard of.
pub fn erase(entered: Entry) -> Bookmark {
  erased = @logbook_slot.change(it => it.erase(entered))
  retry_other_slots()
  erased
}

pub fn bring_back(erased: Bookmark) -> Bool {
  is_back = @logbook_slot.change(it => it.bring_back(erased))
  retry_other_slots()
  is_back
}

pub fn remove(removed: Friendly, open: Entry) {
  key = removed.name()
  @logbook_slot.change(it => it.remove(removed, open))
  @cabinet_slot.change(it => it.best.retain((other, _) => other != key))
  @rivals_slot.change(it => it.forget(:friendly(removed)))
}

// A slot holds on to a medal or a rival that it couldn't store, but only tries again at its next
// change.
fn retry_other_slots() {
  if @cabinet_slot.has_failed {
    @cabinet_slot.change(_ => {})
  }

  if @rivals_slot.has_failed {
    @rivals_slot.change(_ => {})
  }
}

pub fn medal_at(key: Str) -> Medal? { @cabinet_slot.value.best.get(key) }

pub fn award(entered: Entry, medal: Medal) {
  key = entered.medal_key() else return
  @cabinet_slot.change(it => it.best[key] = medals.best(it.best.get(key), medal))
}

pub fn rival(entered: Entry, played: Round) -> Run? { @rivals_slot.value.rival(entered, played) }

pub fn meet_rival(entered: Entry, played: Round, crossings: Str) -> Bool {
  @rivals_slot.change(it => it.meet(entered, played, crossings))
}
