// Writes a text to the browser's storage, without erasing one that another tab has just saved.

// `overtaken` means that another tab saved first.
pub type Outcome = written | overtaken | refused

// `known` is what this tab last saw under `key`. If the page couldn't read that, it may still be
// someone's only copy of their runs. So it's first kept under ".unread", as a slot would keep it,
// where it can be mended by hand.
pub fn overwrite(key: Str, known: Text?, text: Str, is_known_unreadable: Bool) -> Outcome {
  // Anything slow comes before the wait, so that the write follows it at once.
  is_backed_up = not is_known_unreadable or Storage.set(:local, "{key}.unread", known)
  await hear_other_tabs()
  if is_backed_up and Storage.set_if_unchanged(:local, key, known, text) { return :written }
  if Storage.get(:local, key) == known { :refused } else { :overtaken }
}

// A tab reads its own copy of the storage, which only learns of other tabs' saves between pieces of
// work. So this lets the browser in, until that takes so little time that nothing can have kept
// the tab busy since. The allowance creeps up, so that even the slowest device gets to save.
pub fn hear_other_tabs() {
  var allowance = 3ms
  loop {
    before = Clock.monotonic()
    await sleep(0s)
    if Clock.monotonic() - before <= allowance { return }
    allowance += 1ms
  }
}
