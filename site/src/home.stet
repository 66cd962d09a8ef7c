// The real pup, and all that the person can do with it. Only what they do is ever saved, and never
// the passing of time.
import widgets/toasts
import ./days { DayOfWeek, day_of }
import ./journal { Care, Journal, Visit }
import ./pup { Pup }
import ./saving
import ./wall_clock
import ./week { Reach, Run }

pub live name = saving.pup.name
pub live visits = saving.pup.journal.visits
pub live week = saving.week
pub live marks = @week.runs()
pub live today = day_of(wall_clock.now)
pub live current = Pup.at(saving.pup.journal, @week, wall_clock.now, calms: saving.calms)

// Once another tab has started over, Undo here would give the new pup an earlier one's visit.
live other_tabs = saving.other_tabs(on.start_over: erase.stop())

pub fn give(care: Care) {
  wall_clock.refresh()
  visit = Visit { care, at: wall_clock.now }
  saving.change_pup(it => it.journal.log(visit))
}

pub fn pet() {
  // Petting is never a visit.
  claim never uses Journal.log

  wall_clock.refresh()
  if @current.activity == :howling { saving.save_calm(wall_clock.now) }
}

// Only the latest removal can be undone.
pub action erase(visit: Visit) {
  restart if running

  place = @visits.find(visit) else return
  saving.change_pup(it => it.journal.erase(visit))
  if await toasts.show_with_button("The visit was removed.", "Undo") {
    saving.change_pup(it => it.journal.restore(visit, place))
  }
}

pub fn rename(new_name: Str) { saving.change_pup(it => it.name = new_name) }

pub fn set_weekend(ticked: [DayOfWeek], reach: Reach) {
  wall_clock.refresh()
  day = @today
  saving.change_week(it => it.set_weekend(ticked, reach, day))
}

pub fn mark(run: Run) {
  wall_clock.refresh()
  day = @today
  saving.change_week(it => it.mark(run, day))
}

pub fn unmark(run: Run) { saving.change_week(it => it.unmark(run)) }

pub fn start_over() {
  erase.stop()
  saving.erase_all()
}
