// All that's kept in the browser: the pup, the week and the last calm. A change is saved, or the
// person is told that it wasn't.
//
// A slot whose save has failed holds on to its change and stops listening to other tabs. So the pup
// and the week each have two slots on one key. The *writer* saves, and the *reader* never does, so
// that it always has what's in storage. Slots are in the `:unsent` area, which is the only one that
// outlasts a browser that's killed just after a save.
//
// The two pairs are written out because the checker forces it. If a generic helper holds the slots,
// `stet check` takes reading one for a call of any code on the page, and rejects `home.pet`'s claim
// that it never logs a visit.
import json { Json }
import page
import storage
import widgets/toasts
import ./journal { Journal, Time }
import ./wall_clock
import ./week { Week }

pub data SavedPup { name: Text = "Juniper", journal: Journal = Journal() }
pub SavedPup is Json

// When the pup was last petted out of a howl.
data Calm { at: Time }
Calm is Json

const pup_key = "dinnertime-wolf"

// The week has a key of its own, or a tab that's running a version from before My week would drop
// it at its next visit. That version's Start over removes this key too.
const week_key = "{pup_key}.week"

// The calm has a key of its own, so that petting never writes the journal.
const calm_key = "{pup_key}.calm"

// The pup that's shown is the one that this tab couldn't save, or else the one that's saved, or
// else the fallback.
pub live pup: SavedPup = @unsaved_pup else @pup_reader.found else @fallback_pup

// The first versions kept the pup in the `:local` area, and that copy stands in until the pup is
// next saved. A save that can't be read is newer than the copy, so then it's a new pup.
live fallback_pup: SavedPup = if @pup_reader.is_unreadable { SavedPup {} } else { @old_copy.value }

var unsaved_pup: SavedPup? = none
live old_copy = storage.slot(pup_key, SavedPup {}, on.outside_change: follow_pup())
live pup_reader = storage.slot(pup_key, SavedPup {}, area: :unsent, on.outside_change: follow_pup())
live pup_writer = storage.slot(pup_key, @fallback_pup, area: :unsent, shows_notice: false)

// Whether a new pup is shown because the save can't be read. It's false in a tab that was open when
// the save was damaged, since that still has the pup.
pub live is_pup_lost = (@unsaved_pup is none and @pup_reader.found is none)
  and (@pup_reader.is_unreadable or @old_copy.is_unreadable)

// What another tab has saved takes the place of what this one couldn't.
fn follow_pup() {
  @unsaved_pup = none
  wall_clock.refresh()
}

pub fn change_pup(make_change: pure fn(edit SavedPup)) {
  @unsaved_pup = try_to_save(@pup_reader, @pup_writer, () => @pup, make_change)
  update_warning(@unsaved_pup is not none)
}

// The week is kept just as the pup is, but has no old copy.
pub live week: Week = @unsaved_week else @week_reader.value

var unsaved_week: Week? = none
live week_reader = storage.slot(week_key, Week(), area: :unsent, on.outside_change: follow_week())
live week_writer = storage.slot(week_key, Week(), area: :unsent, shows_notice: false)

pub live is_week_lost =
  @unsaved_week is none and @week_reader.found is none and @week_reader.is_unreadable

fn follow_week() {
  @unsaved_week = none
  wall_clock.refresh()
}

pub fn change_week<E>(make_change: pure fn(edit Week) fails E) fails E {
  @unsaved_week = try_to_save(@week_reader, @week_writer, () => @week, make_change)
  update_warning(@unsaved_week is not none)
}

// A calm is saved, or a reopened page would howl where an open one waits. Only the latest is kept.
pub live calms: List<Time> = if @calm_slot.value is some(calm) { [calm.at] } else { [] }

live calm_slot =
  storage.slot<Calm?>(calm_key, none, area: :unsent, on.outside_change: wall_clock.refresh())

pub fn save_calm(at: Time) { @calm_slot.set(Calm { at }) }

// Leaves a new pup and a new week, and nothing of what came before.
pub fn erase_all() {
  // Saving over a pup isn't enough. That can fail, and a slot keeps what it can't wholly read under
  // keys such as "dinnertime-wolf.unread". Removing a key takes no room.
  for area in [page.StorageArea.local, page.StorageArea.unsent] {
    for key in Storage.keys(area) {
      if key == pup_key or key.starts_with("{pup_key}.") { _ = Storage.set(area, key, none) }
    }
  }

  @pup_writer.set(SavedPup {})
  @pup_reader.read_again()
  @week_writer.set(Week())
  @week_reader.read_again()

  // With the keys gone, storage has a new pup and week even if those saves failed.
  (@unsaved_pup, @unsaved_week) = (none, none)
  update_warning(@pup_writer.has_failed or @week_writer.has_failed)

  // A calm that couldn't be saved has no key to remove, and is only in the slot.
  if @calm_slot.has_failed { @calm_slot.set(none) }
}

// Runs `on.start_over` when another tab has started over. Nothing in storage records that, so any
// save that leaves a Juniper with no visits is taken for it. This watches the keys and not a slot,
// whose value may be the same afterward.
pub helper other_tabs(on.start_over) {
  live keys = storage.watch(
    pup_key,
    on.outside_change: if is_new_pup_saved() {
      on.start_over()

      // A week that was never saved has no key whose removal could be heard.
      @unsaved_week = none
    },
  )
}

fn is_new_pup_saved() -> Bool {
  (@pup_reader.found else @fallback_pup) == SavedPup {} and not @pup_reader.is_unreadable
}

// Makes a change and saves it. Returns the changed value if that failed, and otherwise none.
fn try_to_save<T: Json + Copy + Owned, E>(
  reader: storage.slot<T>,
  writer: storage.slot<T>,
  shown: fn() -> T,
  make_change: pure fn(edit T) fails E,
) -> T? fails E {
  // A tab that was frozen hasn't heard of other tabs' saves, so this may change what's shown.
  reader.read_again()
  if writer.has_failed {
    var changed = shown()
    make_change(edit changed)
    writer.set(changed)
  } else {
    writer.change(make_change)
  }

  reader.read_again()
  if writer.has_failed { writer.value } else { none }
}

// Each failure brings the warning up, and a save takes it down once nothing is left unsaved.
fn update_warning(has_failed: Bool) {
  if has_failed { warn() } else if @unsaved_pup is none and @unsaved_week is none { warn.stop() }
}

// This is a toast, since a slot's own notice doesn't come back once it's been dismissed.
action warn() {
  restart if running

  _ = await toasts.show_with_button(
    "Your changes couldn't be saved on this device.",
    "OK",
    kind: :error,
    duration: 0s,
  )
}
