// The save in the browser, which all of the game's tabs share. No other file touches the storage.
//
// An old tab can't overwrite a newer game, because `write` catches up first, and refuses for as
// long as the tab is outdated. Only `resume` ends that, and it hands over the newer game to be
// played.
import json
import storage
import ./save { Save }

const save_key = "game"

// All that this tab knows of the save. `save` is its game as it was last loaded or written, even if
// the write failed, and `text` is what the browser then had. The tab is outdated from when `save`
// is replaced by another tab's until that's resumed.
data Known { save: Save? = none, text: Text? = none, is_outdated: Bool = false }

var known = Known {}
pub live latest = @known.save
pub live is_outdated = @known.is_outdated

// ## Keeping up with other tabs

pub fn load() {
  text = stored_text()
  @known = Known { save: save_in(text), text }
}

// Takes up a different game that another tab has saved, and says whether there was one. If the save
// has gone, that tab started over and couldn't save the new game. A damaged save is no game, so
// this tab's own goes on.
pub fn catch_up() -> Bool {
  text = stored_text()
  if text == @known.text or (text is none and is_storage_blocked()) { return false }
  @known.text = text
  found = save_in(text)
  if text is not none and (found is none or found?.progress == @latest?.progress) { return false }
  @known = Known { save: found, text, is_outdated: true }
  true
}

// Returns the game to play from now on, or none for a new one.
pub fn resume() -> Save? {
  @known.is_outdated = false
  @latest
}

// Saves nothing if the tab is outdated, or turns out to be.
pub fn write(game: Save) {
  _ = catch_up()
  if @is_outdated { return }
  @known.save = game
  @slot.set(game)
  if not @has_failed { @known.text = stored_text() }
}

// The old game goes even if the new one can't be saved, and so do the slot's own copies of it.
pub fn erase() {
  if Storage.set(:local, save_key, none) { @known.text = none }
  for name in Storage.keys(:local) {
    if name.starts_with("{save_key}.") { _ = Storage.set(:local, name, none) }
  }
}

// ## The browser's storage

// Saves are written by the slot, which keeps a copy of a damaged one, and has Stet check that old
// ones can still be read. It's never read, since it may have missed another tab's save, or hold one
// that failed. So reading goes straight to Storage.
live slot = storage.slot<Save?>(save_key, none, shows_notice: false)
pub live has_failed = @slot.has_failed

fn stored_text() -> Text? { Storage.get(:local, save_key) }

// This is none if the save is missing or damaged.
fn save_in(text: Text?) -> Save? {
  found = try json.try_decode<Save>(try text)
  if found.is_believable() { found } else { none }
}

// A browser that blocks its storage also shows it as empty, but won't let a key be removed.
fn is_storage_blocked() -> Bool { not Storage.set(:local, "{save_key}.probe", none) }
