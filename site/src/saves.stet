// What the browser keeps between visits.
import json
import storage
import ./cabinet { Cabinet }
import ./drafts { Trouble, draft }
import ./entry { Entry }
import ./friendly { Friendly }
import ./logbook { Bookmark, Logbook }
import ./medals { Medal }
import ./rivals { Rivals }
import ./round { Round }
import ./run { Run }

// The first build saved a lone bookmark here. Changing a key would lose what players have saved.
const logbook_key = "dunes.bookmark"
const cabinet_key = "dunes.cabinet"

// A link's run may be of any length, so one that's too long to store mustn't hold up the logbook.
const rivals_key = "dunes.rivals"

live logbook_slot = storage.slot(logbook_key, Logbook(), from_text: read_logbook)
live cabinet_slot = storage.slot(cabinet_key, Cabinet {})
live rivals_slot = storage.slot(rivals_key, Rivals {})

live logbook_draft = draft(logbook_key, @logbook_slot, Logbook.merged)
live cabinet_draft = draft(cabinet_key, @cabinet_slot, Cabinet.merged)
live rivals_draft = draft(rivals_key, @rivals_slot, Rivals.merged)

pub live logbook = @logbook_draft.value

pub live is_saving = @logbook_draft.is_saving or @cabinet_draft.is_saving or @rivals_draft.is_saving

pub live trouble: Trouble? = [@logbook_draft.trouble, @cabinet_draft.trouble, @rivals_draft.trouble]
  .filter_map(one => one)
  .max_by(one => Int(one))

fn read_logbook(text: Str) -> Logbook? { (try json.try_decode<Logbook>(text)).restated() }

pub fn medal(entered: Entry) -> Medal? { @cabinet_draft.value.medal(entered) }

pub fn rival(entered: Entry, played: Round) -> Run? { @rivals_draft.value.rival(entered, played) }

// Every move is saved through here, so each tries again any medal or rival that was refused.
fn save_move<R: Owned>(change: fn(edit Logbook) -> R) -> R {
  outcome = @logbook_draft.change(change)
  if @cabinet_draft.trouble is not none { @cabinet_draft.save() }
  if @rivals_draft.trouble is not none { @rivals_draft.save() }
  outcome
}

pub fn note(latest: Bookmark) { save_move(it => it.note(latest)) }

// These two go by the newest save, which may be another tab's that this one hasn't heard of.
pub fn erase(entered: Entry) -> Bookmark {
  @logbook_draft.take_in()
  save_move(it => it.erase(entered))
}

pub fn bring_back(erased: Bookmark) -> Bool {
  @logbook_draft.take_in()
  save_move(it => it.bring_back(erased))
}

// This comes straight after the winning move, which has just tried everything again.
pub fn award(entered: Entry, won: Medal) { @cabinet_draft.change(it => it.award(entered, won)) }

// These two are a link's. It's opened as the page loads, before any save can have been refused.
pub fn visit(entered: Entry) { @logbook_draft.change(it => it.visit(entered)) }

pub fn meet_rival(entered: Entry, played: Round, crossings: Str) -> Bool {
  @rivals_draft.change(it => it.meet(entered, played, crossings))
}

// This changes all three drafts, so it tries them all again anyway.
pub fn remove(removed: Friendly, open: Entry) {
  @logbook_draft.change(it => it.remove(removed, open))
  @cabinet_draft.change(it => it.forget(:friendly(removed)))
  @rivals_draft.change(it => it.forget(:friendly(removed)))
}
