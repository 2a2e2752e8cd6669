// A tab that's closing has no time to hear from the others, so it can't save. It leaves its draft
// under a key of its own, and the next page that opens saves that.
import json { Json }
import page

// A draft is left as a list of two: the save that it began from, and then itself.
pub helper left_drafts<T: Json + Copy + Owned>(key: Str, merged: fn(T, T, T) -> T?) {
  var found_keys = Storage.keys(:local).filter(other => other.starts_with("{key}.left/"))
  var own_key: Text? = none

  // Adds what closed tabs have left to a save. If a draft clashes with the save, the save stands.
  pub fn added_to(take saved: T) -> T {
    for found_key in @found_keys {
      text = Storage.get(:local, found_key) else continue
      some([base, left]) = json.try_decode<List<T>>(text) else continue
      if merged(left, base, saved) is some(both) { saved = both }
    }

    saved
  }

  pub fn remove_found() {
    for found_key in @found_keys { _ = Storage.set(:local, found_key, none) }
  }

  pub fn leave(base: T, draft: T) {
    left_at = @own_key else "{key}.left/{page.uuid()}"
    _ = Storage.set(:local, left_at, json.encode<List<T>>([base, draft]))
    @own_key = left_at
  }

  pub fn remove_own() {
    if @own_key.take() is some(left_at) { _ = Storage.set(:local, left_at, none) }
  }
}
