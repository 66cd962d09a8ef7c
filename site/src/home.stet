// The real pup, which is saved in the browser. Only what the person does is ever saved, and never
// the passing of time.
import json { Json }
import page
import storage
import widgets/toasts
import ./days { DayOfWeek, day_of }
import ./journal { Care, Journal, Time, Visit }
import ./pup { Pup }
import ./saving { Part }
import ./wall_clock
import ./week { Reach, Run, Week }

data Saved { name: Text = "Juniper", journal: Journal = Journal() }
Saved is Json

// When the pup was last petted out of a howl.
data Calm { at: Time }
Calm is Json

const slot_name = "dinnertime-wolf"
const week_slot_name = "{slot_name}.week"
const calm_slot_name = "{slot_name}.calm"

// Earlier versions kept the pup here, and it stands in until this one first saves.
live earlier = storage.slot(slot_name, Saved {}, on.outside_change: follow(:pup))

// A save that can't be read was made after the earlier copy, so that's out of date.
live stand_in: Saved = if @pup_reader.is_unreadable { Saved {} } else { @earlier.value }

// This is the one area that outlasts a browser that's killed just after a visit.
live pup_reader = storage.slot(slot_name, Saved {}, area: :unsent, on.outside_change: follow(:pup))
live pup_writer = storage.slot(slot_name, @stand_in, area: :unsent, shows_notice: false)

// The week has a key of its own, or a tab that's still running the last version would drop it at
// its next visit. That version's Start over removes this key too.
live week_reader =
  storage.slot(week_slot_name, Week(), area: :unsent, on.outside_change: follow(:week))

live week_writer = storage.slot(week_slot_name, Week(), area: :unsent, shows_notice: false)

// A calm is saved, or a reopened page would howl where an open one waits. It has a key of its own,
// so that petting never writes the journal.
live saved_calm =
  storage.slot<Calm?>(calm_slot_name, none, area: :unsent, on.outside_change: wall_clock.refresh())

live other_tabs = storage.watch(
  slot_name,
  on.outside_change: if @stored == Saved {} and not @pup_reader.is_unreadable {
    forget_earlier_pup()
  },
)

live stored = @pup_reader.found else @stand_in
live saved = if saving.is_unsaved(:pup) { @pup_writer.value } else { @stored }
pub live name = @saved.name

pub live is_unreadable =
  saving.is_missing(:pup, @pup_reader) and (@pup_reader.is_unreadable or @earlier.is_unreadable)

pub live visits = @saved.journal.visits
pub live week = if saving.is_unsaved(:week) { @week_writer.value } else { @week_reader.value }
pub live marks = @week.runs()
pub live is_week_unreadable = saving.is_missing(:week, @week_reader) and @week_reader.is_unreadable
pub live today = day_of(wall_clock.now)
live calms: List<Time> = if @saved_calm.value is some(calm) { [calm.at] } else { [] }
pub live current = Pup.at(@saved.journal, @week, wall_clock.now, calms: @calms)

fn follow(part: Part) {
  saving.drop_unsaved(part)
  wall_clock.refresh()
}

// Once another tab has started over, Undo here would give the new pup an earlier one's visit. A
// week that was never saved has no key whose removal could be heard.
fn forget_earlier_pup() {
  erase.stop()
  saving.drop_unsaved(:week)
}

fn change_pup(make_change: pure fn(edit Saved)) {
  saving.change(:pup, @pup_reader, @pup_writer, @stand_in, make_change)
}

fn change_week<E>(make_change: pure fn(edit Week) fails E) fails E {
  saving.change(:week, @week_reader, @week_writer, Week(), make_change)
}

pub fn give(care: Care) {
  wall_clock.refresh()
  visit = Visit { care, at: wall_clock.now }
  change_pup(it => it.journal.log(visit))
}

pub fn pet() {
  // Petting is never a visit.
  claim never uses Journal.log

  wall_clock.refresh()
  if @current.activity == :howling { @saved_calm.set(Calm { at: wall_clock.now }) }
}

// Only the latest removal can be undone.
pub action erase(visit: Visit) {
  restart if running

  place = @visits.find(visit) else return
  change_pup(it => it.journal.erase(visit))
  if await toasts.show_with_button("The visit was removed.", "Undo") {
    change_pup(it => it.journal.restore(visit, place))
  }
}

pub fn rename(new_name: Str) { change_pup(it => it.name = new_name) }

pub fn set_weekend(ticked: [DayOfWeek], reach: Reach) {
  wall_clock.refresh()
  day = @today
  change_week(it => it.set_weekend(ticked, reach, day))
}

pub fn mark(run: Run) {
  wall_clock.refresh()
  day = @today
  change_week(it => it.mark(run, day))
}

pub fn unmark(run: Run) { change_week(it => it.unmark(run)) }

pub fn start_over() {
  erase.stop()

  // Saving over a pup isn't enough. That can fail, and a slot keeps what it can't wholly read under
  // keys such as "dinnertime-wolf.unread". Removing a key takes no room.
  for area in [page.StorageArea.local, page.StorageArea.unsent] {
    for key in Storage.keys(area) {
      if key == slot_name or key.starts_with("{slot_name}.") { _ = Storage.set(area, key, none) }
    }
  }

  saving.set(:pup, @pup_reader, @pup_writer, Saved {})
  saving.set(:week, @week_reader, @week_writer, Week())

  // With the keys gone, storage has a new pup and week even if those saves failed.
  for part in Part.all { saving.drop_unsaved(part) }

  // A calm that couldn't be saved has no key to remove, and is only in the slot.
  if @saved_calm.has_failed { @saved_calm.set(none) }
}
