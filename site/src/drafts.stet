// A draft is this tab's copy of a saved value. Its changes show at once, and are then saved on top
// of whatever other tabs have saved.
import json { Json }
import page
import storage

// The troubles are in rising order.
pub table Trouble | warning: Str {
  refused         | "Your moves couldn't be saved."
  needs_reload    | "Your moves couldn't be saved. Reload to save again."
}

// `slot` only reads `key`, since a slot that has failed to save stops following other tabs.
// `merged` is given the draft, the save that it began from and a newer one, and returns none if the
// draft's changes clash with the newer one's.
pub helper draft<T: Json + Equal + Copy + Owned>(
  key: Str,
  slot: storage.slot<T>,
  merged: fn(T, T, T) -> T?,
) {
  var left_keys = Storage.keys(:local).filter(other => other.starts_with("{key}.left/"))
  pub var value = with_what_was_left(@left_keys, slot.value, merged)
  pub var trouble: Trouble? = none
  pub live is_saving = save.running

  // The save that `value` builds on.
  var base = slot.value
  var base_text = Storage.get(:local, key)
  var left_at: Text? = none

  pub fn change<R: Owned>(make_change: fn(edit T) -> R) -> R {
    outcome = make_change(edit @value)
    save()
    outcome
  }

  task follow_other_tabs {
    restart on slot.value

    take_in()
  }

  // A tab that's closing has no time to hear from the others, so it leaves its draft under a key of
  // its own, for the next page that opens.
  task leave_behind {
    loop {
      await Window.wait_for(["pagehide"])
      if @value == @base or @trouble is not none { continue }
      own_key = @left_at else "{key}.left/{page.uuid()}"
      _ = Storage.set(:local, own_key, json.encode<List<T>>([@base, @value]))
      @left_at = own_key
    }
  }

  task save_what_was_left {
    for left_key in @left_keys { _ = Storage.set(:local, left_key, none) }
    save()
  }

  // Builds on the newest save, unless that would cost either it or this tab's changes.
  pub fn take_in() {
    text = Storage.get(:local, key)
    if text == @base_text { return }
    slot.read_again()
    joined = if @value == @base { some(slot.value) } else { merged(@value, @base, slot.value) }
    if joined is some(both) and not is_from_a_later_build<T>(text) {
      (@value, @base, @base_text) = (both, slot.value, text)
    }

    if @value == @base { @trouble = none } else if @base_text != text { @trouble = :needs_reload }
  }

  pub action save() {
    skip if running

    take_in()
    while @value != @base and Storage.get(:local, key) == @base_text {
      // Anything slow comes before the wait, so that the write follows it at once.
      (written, replaced) = (copy @value, copy @base_text)
      text = json.encode(written)
      is_backed_up = not slot.is_unreadable or Storage.set(:local, "{key}.unread", replaced)
      await hear_other_tabs()
      if is_backed_up and Storage.set_if_unchanged(:local, key, replaced, text) {
        (@base, @base_text) = (written, text)
      } else if Storage.get(:local, key) == replaced {
        @trouble = :refused
        break
      }

      take_in()
    }

    if @value == @base { @trouble = none }

    // The browser can bring a page back after hiding it.
    if @left_at.take() is some(own_key) { _ = Storage.set(:local, own_key, none) }
  }
}

// If a draft that was left clashes with what has been saved since, the save stands.
fn with_what_was_left<T: Json + Copy + Owned>(
  left_keys: [Text],
  take saved: T,
  merged: fn(T, T, T) -> T?,
) -> T {
  for left_key in left_keys {
    text = Storage.get(:local, left_key) else continue
    some([base, left]) = json.try_decode<List<T>>(text) else continue
    if merged(left, base, saved) is some(both) { saved = both }
  }

  saved
}

// A tab reads its own copy of the storage, which only learns of other tabs' saves between pieces of
// work. So this lets the browser in, until that takes so little time that nothing can have kept
// the tab busy since. The allowance creeps up, so that even the slowest device gets to save.
pub fn hear_other_tabs() {
  var allowance = 3ms
  loop {
    before = Clock.monotonic()
    await sleep(0s)
    if Clock.monotonic() - before <= allowance { return }
    allowance += 1ms
  }
}

// Saving over such a text would erase the parts that this build can't read.
fn is_from_a_later_build<T: Json + Owned>(text: Text?) -> Bool {
  _ = json.decode_strict<T>(text else return false) catch _ { return true }
  false
}
