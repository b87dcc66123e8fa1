// Keeps what this tab couldn't save from replacing what another tab does save.
import json { Json }
import storage

// A slot's value, and any newer one that this tab couldn't save. When another tab saves, that one
// is dropped, and `on.outside_change` is told whether there was one.
//
// The slot has this `key`, and is in :unsent, since only that outlasts a crash. Its owner declares
// it, so that the compiler can see the key, but uses it only through this.
pub helper shelf<T: Json + Copy + Owned + Equal>(
  slot: storage.slot<T>,
  key: Str,
  default: T,
  on.outside_change: Bool,
) {
  // Once its save has failed, a slot ignores other tabs, so this follows storage by itself.
  var text = Storage.get(:unsent, key)
  live other_tabs = storage.watch(key, on.outside_change: read_again())

  var unsaved: T? = none

  // What's saved, or none if nothing that can be read is.
  pub live found = if slot.has_failed { json.try_decode<T>(@text else "") } else { slot.found }
  pub live value = @unsaved else @found else default
  pub live is_unsaved = @unsaved is not none

  // Call this before a change, in case this tab has missed another's save.
  pub fn read_again() {
    slot.read_again()
    latest = Storage.get(:unsent, key)
    if latest == @text { return }
    was_unsaved = @is_unsaved
    @text = latest
    drop_unsaved()
    on.outside_change(was_unsaved)
  }

  pub fn set(next: T) {
    write(slot, next)
    @text = Storage.get(:unsent, key)
    if slot.has_failed { hold(next) } else { drop_unsaved() }
  }

  // Saves the value even if it's the default, but never over one that this tab had missed.
  pub fn save_as_it_is() {
    read_again()

    // A slot won't put its default in place of text that it can't read.
    if slot.is_unreadable and not @is_unsaved {
      discard(key)
      read_again()
    }

    if @found != @value { set(@value) }
  }

  // Takes a value without saving it.
  pub fn hold(next: T) {
    @unsaved = if next == (@found else default) { none } else { next }
  }

  pub fn drop_unsaved() { @unsaved = none }
}

// app.stet claims that only these two change what's saved.
fn write<T: Json + Copy + Owned>(slot: storage.slot<T>, value: T) { slot.set(value) }
fn discard(key: Str) { _ = Storage.set(:unsent, key, none) }
