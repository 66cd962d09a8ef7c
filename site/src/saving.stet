// Saves a change, or says that it couldn't.
//
// A slot whose save has failed holds on to its change and stops listening, so once another tab has
// saved, it can never change anything again. Each part is therefore kept by two slots on one key.
// Its *writer* saves, and its *reader* never does, so that always has what's in storage.
import json { Json }
import storage
import widgets/toasts

pub type Part = pup | week

// The parts whose writer has a change that isn't saved, and that nobody has saved since.
var unsaved: List<Part> = []

pub fn is_unsaved(part: Part) -> Bool { @unsaved.has(part) }

// A tab that's open when a save is damaged still has what was in it.
pub fn is_missing<T: Json + Copy + Owned>(part: Part, reader: storage.slot<T>) -> Bool {
  reader.found is none and not is_unsaved(part)
}

// What another tab has saved takes the place of what this one couldn't.
pub fn drop_unsaved(part: Part) { @unsaved.retain(other => other != part) }

pub fn change<T: Json + Copy + Owned, E>(
  part: Part,
  reader: storage.slot<T>,
  writer: storage.slot<T>,
  default: T,
  make_change: pure fn(edit T) fails E,
) fails E {
  // A tab that was frozen hasn't heard of other tabs' saves.
  reader.read_again()
  if writer.has_failed {
    var newest = if is_unsaved(part) { copy writer.value } else { copy reader.found else default }
    make_change(edit newest)
    writer.set(newest)
  } else {
    writer.change(make_change)
  }

  report(part, reader, writer)
}

pub fn set<T: Json + Copy + Owned>(
  part: Part,
  reader: storage.slot<T>,
  writer: storage.slot<T>,
  value: T,
) {
  writer.set(value)
  report(part, reader, writer)
}

fn report<T: Json + Copy + Owned>(part: Part, reader: storage.slot<T>, writer: storage.slot<T>) {
  reader.read_again()
  drop_unsaved(part)
  if writer.has_failed {
    @unsaved.push(part)
    warn()
  } else if @unsaved.is_empty() {
    warn.stop()
  }
}

// A slot's own notice doesn't come back once it's been dismissed.
action warn() {
  restart if running

  _ = await toasts.show_with_button(
    "Your changes couldn't be saved on this device.",
    "OK",
    kind: :error,
    duration: 0s,
  )
}
