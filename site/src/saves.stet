// What the browser keeps between visits.
import json { Json }
import storage
import ./drafts { Trouble, draft }
import ./entry { Entry }
import ./friendly { Friendly }
import ./logbook { Bookmark, Logbook }
import ./medals { Medal }
import ./rivals { Rivals }
import ./round { Round }
import ./run { Run }

// The best medal that has been won in each round, by `Entry.medal_key`.
data Cabinet { best: Map<Text, Medal> = Map() }
Cabinet is Json

// Adds this tab's changes since `base` to a newer save.
fn Cabinet.merged(self, base: Cabinet, theirs: Cabinet) -> Cabinet? {
  // A medal that either tab has won since is kept, unless the other's is better.
  claim result is some(both) and every key: Text {
    every won in [@best.get(key), theirs.best.get(key)] {
      if won is some(medal) and won != base.best.get(key) {
        both.best.get(key) is some(kept) and Int(kept) >= Int(medal)
      }
    }
  }

  var best = theirs.best
  best.retain((key, medal) => @best.has(key) or base.best.get(key) != medal)
  for key, medal in @best {
    if base.best.get(key) != medal { best[key] = medals.best(best.get(key), medal) }
  }

  Cabinet { best }
}

const logbook_key = "dunes.bookmark"
const cabinet_key = "dunes.cabinet"

// A link's run may be of any length, so one that's too long to store mustn't hold up the logbook.
const rivals_key = "dunes.rivals"

live logbook_slot = storage.slot(logbook_key, Logbook(), from_text: read_logbook)
live cabinet_slot = storage.slot(cabinet_key, Cabinet {})
live rivals_slot = storage.slot(rivals_key, Rivals {})

live logbook_draft = draft(logbook_key, @logbook_slot, Logbook.merged)
live cabinet_draft = draft(cabinet_key, @cabinet_slot, Cabinet.merged)
live rivals_draft = draft(rivals_key, @rivals_slot, Rivals.merged)

pub live runs = @logbook_draft.value

pub live is_saving = @logbook_draft.is_saving or @cabinet_draft.is_saving or @rivals_draft.is_saving

pub live trouble: Trouble? = [@logbook_draft.trouble, @cabinet_draft.trouble, @rivals_draft.trouble]
  .filter_map(one => one)
  .max_by(one => Int(one))

fn read_logbook(text: Str) -> Logbook? { (try json.try_decode<Logbook>(text)).restated() }

pub fn note(latest: Bookmark) {
  @logbook_draft.change(it => it.note(latest))
  retry_other_drafts()
}

pub fn visit(entered: Entry) { @logbook_draft.change(it => it.visit(entered)) }

// These two go by the newest save, which may be another tab's that this one hasn't heard of.
pub fn erase(entered: Entry) -> Bookmark {
  @logbook_draft.take_in()
  erased = @logbook_draft.change(it => it.erase(entered))
  retry_other_drafts()
  erased
}

pub fn bring_back(erased: Bookmark) -> Bool {
  @logbook_draft.take_in()
  is_back = @logbook_draft.change(it => it.bring_back(erased))
  retry_other_drafts()
  is_back
}

pub fn remove(removed: Friendly, open: Entry) {
  key = removed.name()
  @logbook_draft.change(it => it.remove(removed, open))
  @cabinet_draft.change(it => it.best.retain((other, _) => other != key))
  @rivals_draft.change(it => it.forget(:friendly(removed)))
}

// A medal or a rival that couldn't be saved is tried again at each move.
fn retry_other_drafts() {
  if @cabinet_draft.trouble is not none { @cabinet_draft.save() }
  if @rivals_draft.trouble is not none { @rivals_draft.save() }
}

pub fn medal_at(key: Str) -> Medal? { @cabinet_draft.value.best.get(key) }

pub fn award(entered: Entry, medal: Medal) {
  key = entered.medal_key() else return
  @cabinet_draft.change(it => it.best[key] = medals.best(it.best.get(key), medal))
}

pub fn rival(entered: Entry, played: Round) -> Run? { @rivals_draft.value.rival(entered, played) }

pub fn meet_rival(entered: Entry, played: Round, crossings: Str) -> Bool {
  @rivals_draft.change(it => it.meet(entered, played, crossings))
}
