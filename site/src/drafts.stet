// A draft is this tab's copy of a saved value. Its changes show at once, and are then saved on top
// of whatever other tabs have saved.
import json { Json }
import storage
import ./left_drafts { left_drafts }
import ./overwriting { overwrite }

// The troubles are in rising order.
pub table Trouble | warning: Str {
  refused         | "Your moves couldn't be saved."
  needs_reload    | "Your moves couldn't be saved. Reload to save again."
}

// A saved value, and the text that it was read from or written as.
data Save<T> { value: T, text: Text? }

// `slot` only reads `key`, since a slot that has failed to save stops following other tabs.
// `merged` is given the draft, the save that it began from and a newer one, and returns none if the
// draft's changes clash with the newer one's.
pub helper draft<T: Json + Equal + Copy + Owned>(
  key: Str,
  slot: storage.slot<T>,
  merged: fn(T, T, T) -> T?,
) {
  live left = left_drafts(key, merged)
  pub var value = @left.added_to(slot.value)
  pub var trouble: Trouble? = none
  pub live is_saving = save.running

  // The save that `value` builds on.
  var base = Save { value: slot.value, text: Storage.get(:local, key) }
  live is_unsaved = @value != @base.value

  pub fn change<R: Owned>(make_change: fn(edit T) -> R) -> R {
    outcome = make_change(edit @value)
    save()
    outcome
  }

  // Changes that are made while this waits are written by its next time around.
  pub action save() {
    skip if running

    take_in()
    while @is_unsaved and Storage.get(:local, key) == @base.text {
      (latest, text) = (copy @value, json.encode(@value))
      match await overwrite(key, copy @base.text, text, slot.is_unreadable) {
        :written => @base = Save { value: latest, text }
        :overtaken => {}
        :refused => {
          @trouble = :refused
          break
        }
      }

      take_in()
    }

    if not @is_unsaved { @trouble = none }

    // The browser can bring a page back after hiding it.
    @left.remove_own()
  }

  // Builds on the newest save, unless that would cost either it or this tab's changes.
  pub fn take_in() {
    text = Storage.get(:local, key)
    if text == @base.text { return }
    slot.read_again()
    joined = if @is_unsaved { merged(@value, @base.value, slot.value) } else { some(slot.value) }
    if joined is some(both) and not is_from_a_later_build<T>(text) {
      (@value, @base) = (both, Save { value: slot.value, text })
    }

    if not @is_unsaved { @trouble = none } else if @base.text != text { @trouble = :needs_reload }
  }

  task follow_other_tabs {
    restart on slot.value

    take_in()
  }

  task leave_when_closing {
    loop {
      await Window.wait_for(["pagehide"])
      if @is_unsaved and @trouble is none { @left.leave(@base.value, @value) }
    }
  }

  task save_what_was_left {
    @left.remove_found()
    save()
  }
}

// Saving over such a text would erase the parts that this build can't read.
fn is_from_a_later_build<T: Json + Owned>(text: Text?) -> Bool {
  _ = json.decode_strict<T>(text else return false) catch _ { return true }
  false
}
