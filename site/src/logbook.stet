// The runs that a player has under way, one for each round, and the friendlies.
import json { Json }
import ./entry { Entry }
import ./field { Crossing }
import ./friendly { Friendly }
import ./words

// A run is saved as its crossings, which are put through the rules again when it's resumed, so no
// save can bring in a field that play couldn't reach.
pub data Bookmark {
  entered: Entry = :championship(0),
  plan: List<Crossing> = [],
  was_guided: Bool = false,
}

pub Bookmark is Json

pub fn Bookmark.is_begun(self) -> Bool { @was_guided or not @plan.is_empty() }

pub fn Bookmark.restated(self) -> Bookmark {
  claim result.entered == @entered.restated()
  claim result.plan == @plan and result.was_guided == @was_guided

  Bookmark { ..self, entered: @entered.restated() }
}

// A round that hasn't been begun has no bookmark here, so drawing wild cards doesn't fill it up.
pub data Logbook {
  last_played: Entry = :championship(0),
  begun: List<Bookmark> = [],

  // The oldest comes first.
  friendlies: List<Friendly> = [],

  // How many words were listed when their records were worked out. The first edition didn't say.
  word_count: Int? = none,
}

pub Logbook is Json {
  is_saved = true
  version = 2
  fn upgrade(take old: Bookmark) -> Logbook { Logbook { last_played: old.entered, begun: [old] } }
}

pub fn Logbook.new() -> Logbook { Logbook { word_count: words.all().size } }

// The same runs and friendlies, with their records by today's word list.
pub fn Logbook.restated(self) -> Logbook {
  spec is_current = @word_count == words.all().size
  claim if is_current { result == self }
  claim if not is_current { result.last_played == @last_played.restated() }

  // It costs a player no friendly, and no round its latest run.
  claim if not is_current {
    every own in @friendlies { result.friendlies.has(own.restated()) }
  }

  claim every i, saved in @begun {
    if not is_current and is_rounds_latest(@begun, i) {
      if saved.restated() returns kept { result.bookmark(kept.entered) == kept }
    }
  }

  if @word_count == words.all().size { return self }

  // A tab that was left open on an earlier list may have listed a friendly again. The two merge.
  var book = Logbook()
  for own in @friendlies { book.visit(:friendly(own.restated())) }
  for saved in @begun { book.note(saved.restated()) }

  book.last_played = @last_played.restated()
  book
}

pub spec fn is_rounds_latest(begun: [Bookmark], index: Int) -> Bool {
  every later in index + 1..begun.size {
    not begun[later].entered.is_same_round(begun[index].entered)
  }
}

// Entries can be compared by `==` here, record and all, because a logbook is restated as it's read.
// So each friendly in it has today's record, as does any that's set or linked.
pub fn Logbook.bookmark(self, entered: Entry) -> Bookmark {
  claim result.entered == entered

  @begun.first_where(saved => saved.entered == entered) else Bookmark { entered }
}

// Makes a round the one last played, as a link does, and lists it if it's a new friendly.
pub fn Logbook.visit(edit self, entered: Entry) {
  claim @last_played == entered

  // That never costs a player a run, even a won one, in any round.
  claim @begun == old @begun
  claim match entered {
    :friendly(own) if not (old @friendlies).has(own) => @friendlies == old @friendlies + [own]
    else => @friendlies == old @friendlies
  }

  @last_played = entered
  if entered is :friendly(own) and not @friendlies.has(own) { @friendlies.push(own) }
}

// Takes a friendly off the list, with its run. If another tab played it last, the page will open at
// the round that's open in this one.
pub fn Logbook.remove(edit self, removed: Friendly, open: Entry) {
  spec as_entry = Entry.friendly(removed)
  claim @friendlies == (old @friendlies).filter(own => own != removed)
  claim every entered: Entry {
    @bookmark(entered)
      == if entered == as_entry { Bookmark { entered } } else { (old self).bookmark(entered) }
  }

  claim @last_played == if old @last_played == as_entry { open } else { old @last_played }

  gone = Entry.friendly(removed)
  @friendlies.retain(own => own != removed)
  @begun.retain(saved => saved.entered != gone)
  if @last_played == gone { @last_played = open }
}

pub fn Logbook.note(edit self, latest: Bookmark) {
  claim @bookmark(latest.entered) == latest and @last_played == latest.entered

  // Saving one round's run never costs a player the run in another.
  claim every other: Entry {
    if other != latest.entered { @bookmark(other) == (old self).bookmark(other) }
  }

  @visit(latest.entered)
  @begun.retain(saved => saved.entered != latest.entered)
  if latest.is_begun() { @begun.push(latest) }
}

// Gives a round a clean run, and returns the one that it had.
pub fn Logbook.erase(edit self, entered: Entry) -> Bookmark {
  claim result == (old self).bookmark(entered) and @bookmark(entered) == Bookmark { entered }
  claim every other: Entry {
    if other != entered { @bookmark(other) == (old self).bookmark(other) }
  }

  erased = @bookmark(entered)
  @note(Bookmark { entered })
  erased
}

// Returns false if the erased run's round has been begun again.
pub fn Logbook.bring_back(edit self, erased: Bookmark) -> Bool {
  spec fresh = (old self).bookmark(erased.entered)
  claim result == (fresh.plan.is_empty() and not fresh.was_guided)
  claim if result { @bookmark(erased.entered) == erased } else { identical(self, old self) }

  // It never costs a player a newer run, in this round or another.
  claim every entered: Entry {
    newer = (old self).bookmark(entered)
    if newer != Bookmark { entered } { @bookmark(entered) == newer }
  }

  if @bookmark(erased.entered).is_begun() { return false }
  @note(erased)
  true
}

// Adds this tab's changes since `base` to a newer save. Returns none if they clash.
pub fn Logbook.merged(self, base: Logbook, theirs: Logbook) -> Logbook? {
  // It's only refused if both tabs have taken one round's run their own ways.
  claim if result is none {
    any entered: Entry {
      (mine, was) = (@bookmark(entered), base.bookmark(entered))
      mine.plan != was.plan
        and mine.plan != theirs.bookmark(entered).plan
        and theirs.has_changed(base, entered)
    }
  }

  claim if result is some(both) {
    every entered: Entry { @survives_merging(base, theirs, both, entered) }
  }

  // It costs neither tab a new friendly.
  claim if result is some(both) {
    every own: Friendly {
      if (@friendlies.has(own) or theirs.friendlies.has(own)) and not base.friendlies.has(own) {
        both.friendlies.has(own)
      }
    }
  }

  var both = theirs
  @add_new_friendlies(base, edit both)
  if not @add_runs(base, theirs, edit both) { return none }
  @drop_removed_friendlies(base, theirs, edit both)
  both.last_played = @merged_last_played(base, theirs, both)
  both
}

// In each step of a merge, `self` is this tab's logbook and `both` is the merge so far.
fn Logbook.add_new_friendlies(self, base: Logbook, edit both: Logbook) {
  claim both.begun == old both.begun
  claim every own in old both.friendlies { both.friendlies.has(own) }
  claim every own in @friendlies { base.friendlies.has(own) or both.friendlies.has(own) }

  for own in @friendlies {
    if not base.friendlies.has(own) { both.visit(:friendly(own)) }
  }
}

// Adds each run that this tab has changed. Returns false if one clashes.
fn Logbook.add_runs(self, base: Logbook, theirs: Logbook, edit both: Logbook) -> Bool {
  claim every own in old both.friendlies { both.friendlies.has(own) }
  claim if not result {
    any round: Entry { @merged_run(base, theirs, round) is none }
  }

  claim if result {
    every round: Entry {
      if @bookmark(round) != base.bookmark(round) {
        @merged_run(base, theirs, round) == both.bookmark(round)
      } else {
        both.bookmark(round) == (old both).bookmark(round)
      }
    }
  }

  moved = (base.begun + @begun)
    .map(saved => saved.entered)
    .filter(entered => @bookmark(entered) != base.bookmark(entered))
  for at, entered in moved {
    invariant every round: Entry {
      if moved[..at].has(round) {
        @merged_run(base, theirs, round) == both.bookmark(round)
      } else {
        both.bookmark(round) == (old both).bookmark(round)
      }
    }

    kept = @merged_run(base, theirs, entered) else return false
    if kept != both.bookmark(entered) { both.note(kept) }
  }

  true
}

fn Logbook.merged_run(self, base: Logbook, theirs: Logbook, entered: Entry) -> Bookmark? {
  (mine, was, newer) = (@bookmark(entered), base.bookmark(entered), theirs.bookmark(entered))
  if not theirs.has_changed(base, entered) { return mine }

  // Any help that this tab has had was for a run that the other has moved on from.
  if mine.plan == was.plan or mine.plan == newer.plan { return newer }
  has_only_asked = newer == Bookmark { ..was, was_guided: true }
  if has_only_asked { Bookmark { ..mine, was_guided: true } } else { none }
}

// A friendly that this tab has removed stays if the other has played it since.
fn Logbook.drop_removed_friendlies(self, base: Logbook, theirs: Logbook, edit both: Logbook) {
  both.friendlies.retain(own => {
    not @has_removed(base, :friendly(own)) or theirs.has_changed(base, :friendly(own))
  })
}

// This tab is saving later than the other, so its round is the one last played if it has opened
// that round or moved in it. But the page mustn't open at a friendly that has been removed.
fn Logbook.merged_last_played(self, base: Logbook, theirs: Logbook, both: Logbook) -> Entry {
  if both.has_removed(base, theirs.last_played) { return @last_played }
  if both.has_removed(base, @last_played) { return theirs.last_played }
  has_opened = @last_played != base.last_played
  has_moved = @bookmark(@last_played) != base.bookmark(@last_played)
  if has_opened or has_moved { @last_played } else { theirs.last_played }
}

spec fn Logbook.survives_merging(
  self,
  base: Logbook,
  theirs: Logbook,
  both: Logbook,
  entered: Entry,
) -> Bool {
  (mine, was) = (@bookmark(entered), base.bookmark(entered))
  (newer, kept) = (theirs.bookmark(entered), both.bookmark(entered))

  // The other tab's crossings stand as it saved them, so help that's asked here can't cost it gold.
  (if newer.plan != was.plan or mine == was { kept == newer })
    and (if newer.was_guided and not was.was_guided { kept.was_guided })
    // So do this tab's, and all of its run if the other tab has left that round alone.
    and (if mine.plan != was.plan { kept.plan == mine.plan })
    and (if not theirs.has_changed(base, entered) { kept == mine })
}

fn Logbook.has_changed(self, base: Logbook, entered: Entry) -> Bool {
  @bookmark(entered) != base.bookmark(entered) or @has_removed(base, entered)
}

fn Logbook.has_removed(self, base: Logbook, entered: Entry) -> Bool {
  entered is :friendly(own) and base.friendlies.has(own) and not @friendlies.has(own)
}

// Erasing a run and bringing it back leaves every round with the crossings and the help that it
// had.
pub proof fn erased_run_comes_back(book: Logbook, entered: Entry) {
  claim every round: Entry {
    erased_and_brought_back(book, entered).bookmark(round) == book.bookmark(round)
  }
}

// A claim can't call those two itself, since they edit.
fn erased_and_brought_back(take book: Logbook, entered: Entry) -> Logbook {
  erased = book.erase(entered)
  _ = book.bring_back(erased)
  book
}
