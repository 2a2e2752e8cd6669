// The best medal that has been won in each round.
import json { Json }
import ./entry { Entry }
import ./medals { Medal }

// Each is kept under its round's `Entry.medal_key`.
pub data Cabinet { best: Map<Text, Medal> = Map() }
pub Cabinet is Json

pub fn Cabinet.medal(self, entered: Entry) -> Medal? { @best.get(try entered.medal_key()) }

pub fn Cabinet.award(edit self, entered: Entry, medal: Medal) {
  key = entered.medal_key() else return
  @best[key] = medals.best(@best.get(key), medal)
}

pub fn Cabinet.forget(edit self, entered: Entry) {
  key = entered.medal_key() else return
  @best.retain((other, _) => other != key)
}

// Adds this tab's changes since `base` to a newer save.
pub fn Cabinet.merged(self, base: Cabinet, theirs: Cabinet) -> Cabinet? {
  // A medal that either tab has won since is kept, unless the other's is better.
  claim result is some(both) and every key: Text {
    every won in [@best.get(key), theirs.best.get(key)] {
      if won is some(medal) and won != base.best.get(key) {
        both.best.get(key) is some(kept) and Int(kept) >= Int(medal)
      }
    }
  }

  var best = theirs.best
  best.retain((key, medal) => @best.has(key) or base.best.get(key) != medal)
  for key, medal in @best {
    if base.best.get(key) != medal { best[key] = medals.best(best.get(key), medal) }
  }

  Cabinet { best }
}
