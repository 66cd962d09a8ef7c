import ./days { Minute, day_start, time_on }
import ./helpers {
  AnyWeek, clock, journal_of, last_weeks_dinners, march, on_dates, run_of, week_marked,
}

// Some care at one time of day, on a few dates running.
data Spell {
  care: Care,
  minute: Minute,
  from: Int where 1 <= it <= 21,
  days: Int where 3 <= it <= 14,
}

type Spells = List<Spell> where it.size <= 4

// Some care that's due about now. If it's fading, the oldest of its days is forgotten at 4 AM.
data Nearby {
  care: Care,
  due_in: Int where -60 <= it <= 120,
  oldest_late_by: Int where -90 <= it <= 90,
  has_spare_day: Bool,
  is_fading: Bool,
}

type Nearbys = List<Nearby> where 1 <= it.size <= 3

fn journal_with(spells: [Spell]) -> Journal {
  journal_of(spells.flat_map(it => List.filled_by(it.days, i => Visit {
    care: it.care,
    at: march(it.from + i, "00:00") + it.minute,
  })))
}

// Breakfast at 7, a walk at noon and dinner at 6, from Monday to Wednesday.
pub fn three_days() -> List<Visit> {
  on_dates(:meal, [1, 2, 3], "07:00")
    + on_dates(:walk, [1, 2, 3], "12:00")
    + on_dates(:meal, [1, 2, 3], "18:00")
}

pub fn doing(visits: [Visit], date: Int, time: Str) -> Activity {
  Pup.at(journal_of(visits), Week(), march(date, time)).activity
}

test "it naps, waits, howls, waits and gives up, if nobody comes" {
  (time, activity) = each(
    ("17:14", Activity.napping),
    ("17:15", Activity.waiting),
    ("17:49", Activity.waiting),
    ("17:50", Activity.howling),
    ("17:59", Activity.howling),
    ("18:00", Activity.waiting),
    ("18:45", Activity.waiting),
    ("18:46", Activity.napping),
  )
  expect doing(three_days(), 4, time) == activity
}

test "it doesn't howl for breakfast or a walk" {
  expect doing(three_days(), 4, each("06:55", "11:55")) == :waiting
}

test "if it has no evening meal, its last meal is dinner" {
  expect doing(on_dates(:meal, [1, 2, 3], "13:00"), 4, "12:55") == :howling
}

test "a late snack doesn't stop it from howling for dinner" {
  expect doing(three_days() + on_dates(:meal, [1, 2, 3], "23:00"), 4, "17:55") == :howling
}

test "it howls for dinner even while a walk is overdue" {
  expect doing(three_days() + on_dates(:walk, [1, 2, 3], "17:30"), 4, "17:55") == :howling
}

test "of two visits that are due, it waits for the earlier" {
  logged = journal_of(three_days() + on_dates(:walk, [1, 2, 3], "17:30"))
  expect Pup.at(logged, Week(), march(4, "18:15")).awaited?.care == :walk
  expect Pup.at(logged, Week(), march(4, "18:16")).awaited?.care == :meal
}

fn doing_if_calmed(visits: [Visit], date: Int, petted: Str, times: [Str]) -> List<Activity> {
  times.map(
    time => Pup.at(journal_of(visits), Week(), march(date, time), calms: [
      march(date, petted),
    ]).activity
  )
}

test "a calm starts with the pet and outlasts the howl, and the wait is as long as ever" {
  expect doing_if_calmed(three_days(), 4, "17:52", ["17:51", "17:52"]) == [:howling, :waiting]
  expect doing_if_calmed(three_days(), 4, "17:50", ["17:59", "18:45", "18:46"])
    == [:waiting, :waiting, :napping]
}

test "once it's calmed it waits for that dinner, even while a walk is overdue" {
  logged = journal_of(three_days() + on_dates(:walk, [1, 2, 3], "17:30"))
  pup = Pup.at(logged, Week(), march(4, "17:55"), calms: [march(4, "17:52")])
  expect pup.activity == :waiting
    and pup.awaited == Expectation { care: :meal, due: march(4, "18:00") }
}

// Early on Saturday the 20th, it expects Friday night's meal and then the weekend's only one.
test "a calm ends after ten minutes, even if another dinner's howl began in it" {
  visits = on_dates(:meal, [16, 17, 18], "03:58") + on_dates(:meal, [7, 13, 14], "04:05")
  expect doing_if_calmed(visits, 20, "03:52", ["03:51", "03:58", "04:01", "04:02"])
    == [:howling, :waiting, :waiting, :howling]
}

test "once it's fed, it eats, plays and naps" {
  visits = three_days() + on_dates(:meal, [4], "17:45")
  expect ["17:54", "17:55", "18:29", "18:30"].map(time => doing(visits, 4, time))
    == [:eating, :playing, :playing, :napping]
}

test "an early dinner counts, but a walk or an afternoon snack doesn't" {
  expect doing(three_days() + on_dates(:meal, [4], "16:30"), 4, "17:55") == :napping
  expect doing(three_days() + on_dates(:meal, [4], "16:29"), 4, "17:55") == :howling
  expect doing(three_days() + on_dates(:walk, [4], "17:30"), 4, "17:55") == :howling
}

test "it expects nothing of a weekend that it doesn't know, and looks forward to Monday" {
  pup = Pup.at(journal_of(three_days()), Week(), march(6, "17:55"))
  expect pup.activity == :playing
  expect pup.next_expected() == Expectation { care: :meal, due: march(8, "07:00") }
}

test "it sleeps for eight hours once it's tucked in, but gets up for breakfast" {
  expect doing(three_days() + on_dates(:bedtime, [3], "23:00"), 4, "06:14") == :sleeping
  expect doing(three_days() + on_dates(:bedtime, [3], "23:00"), 4, "06:15") == :waiting
  expect doing(on_dates(:bedtime, [3], "23:00"), 4, "06:59") == :sleeping
  expect doing(on_dates(:bedtime, [3], "23:00"), 4, "07:00") == :playing
}

test "a walk keeps it from the door for 20 minutes, and being tucked in for 90" {
  walked = three_days() + on_dates(:walk, [4], "17:10")
  expect doing(walked, 4, "17:29") == :walking and doing(walked, 4, "17:30") == :waiting
  tucked_in = three_days() + on_dates(:bedtime, [4], "16:00")
  expect doing(tucked_in, 4, "17:29") == :sleeping and doing(tucked_in, 4, "17:30") == :waiting
}

test "visits that are still to come teach it nothing" {
  expect doing(three_days(), 3, "17:55") == :napping
}

test "after an early dinner, it looks forward to breakfast" {
  pup = Pup.at(journal_of(three_days() + on_dates(:meal, [4], "16:45")), Week(), march(4, "16:50"))
  expect pup.next_expected() == Expectation { care: :meal, due: march(5, "07:00") }
}

test "it doesn't look forward to a dinner that it will have forgotten by then" {
  moved = on_dates(:meal, [1, 2, 3, 4, 5, 8, 9, 10, 11, 12], "18:00")
    + on_dates(:meal, [15, 16, 17, 18, 19, 22, 23, 24], "21:00")
  expect doing(moved, 25, "18:00") == :napping
  expect Pup.at(journal_of(moved), Week(), march(24, "22:00")).next_expected()?.due
    == march(25, "21:00")

  five_weeks_old = journal_of(on_dates(:meal, [1, 2, 3], "18:00"))
  expect Pup.at(five_weeks_old, Week(), march(36, "22:00")).next_expected() is none
}

test "if a habit will only shift overnight, it names the time that's on the clock" {
  visits =
    on_dates(:meal, [1], "18:44") + on_dates(:meal, [2, 3, 4, 5, 8, 9, 10, 11, 12, 15], "18:00")
  (tonight, tomorrow) = (march(15, "22:00"), march(16, "12:00"))
  expect Pup.at(journal_of(visits), Week(), tonight).next_expected()?.due == march(16, "18:04")
  expect Pup.at(journal_of(visits), Week(), tomorrow).next_expected()?.due == march(16, "18:00")
}

test "on every day of a routine's life, what it says is next is due when the time comes" (
  spells: Spells,
  minute: Minute,
) {
  logged = journal_with(spells)
  for date in 1..=70 {
    pup = Pup.at(logged, Week(), march(date, "00:00") + minute)
    said = pup.next_expected() else {
      expect routine.learn(pup.visits, pup.week, day_of(pup.now) + 7).habits.is_empty()
      continue
    }

    later = Pup.at(journal_of(pup.visits), Week(), max(said.due, pup.free_at()))
    due = expectations.awaited(later.routine.habits, later.visits, later.week, later.now)
    expect due.any(it => it.care == said.care)
  }
}

test "it names a dinner, and not a walk whose wait will end while it howls for that" {
  (walk, care) = each(("17:14", Care.meal), ("17:15", Care.walk))
  usual = on_dates(:walk, [1, 2, 3], walk) + on_dates(:meal, [1, 2, 3], "18:00")
  pup = Pup.at(journal_of(usual + on_dates(:bedtime, [4], "16:22")), Week(), march(4, "17:00"))
  expect pup.next_expected()?.care == care
}

test "if it will forget a habit at 4 AM, halfway through the wait, it names that wait's end" {
  logged = journal_of(on_dates(:meal, [1, 2, 3], "04:20"))
  expect Pup.at(logged, Week(), march(35, "22:00")).next_expected()?.due == march(36, "04:20")
  expect Pup.at(logged, Week(), march(36, "22:00")).next_expected()?.due == march(37, "03:59")
  expect doing(logged.visits, 37, "03:59") == :waiting
    and doing(logged.visits, 37, "04:00") == :playing
}

test "it looks past a long holiday, for as long as it will remember" {
  logged = journal_of(last_weeks_dinners())
  (last, due) = each((12, some(march(15, "18:00"))), (30, some(march(31, "18:00"))), (31, none))
  pup = Pup.at(logged, week_marked([run_of(1, last, :weekend)]), march(1, "17:55"))
  expect pup.activity == :playing and pup.next_expected()?.due == due
}

test "it looks forward to a habit that it will only have once the day has turned" {
  logged = journal_of(on_dates(:meal, [2, 3], "05:20") + on_dates(:meal, [4], "03:50"))
  pup = Pup.at(logged, Week(), march(4, "03:50"))
  expect pup.routine.habits.is_empty() and pup.next_expected()?.due == march(5, "04:35")
}

test "for any week, it names the first visit that it will come to expect" (
  spells: Spells,
  any_week: AnyWeek,
  minute: Minute,
) {
  (logged, week) = (journal_with(spells), any_week.week())
  for date in 3..=45 by 6 {
    expect_names_the_soonest(Pup.at(logged, week, march(date, "00:00") + minute))
  }
}

// The visits that a watcher would see it go to the door for first, if nobody came. They watch for
// ten minutes more, since a howl comes before a visit that's overdue.
fn first_seen(pup: Pup) -> List<Expectation> {
  for day in day_of(pup.now)..day_of(pup.now) + 50 {
    habits = routine.learn(pup.visits, pup.week, day).habits
    if habits.is_empty() { continue }
    for time in max(pup.now, time_on(day, day_start))..time_on(day + 1, day_start) {
      if choose_activity(habits, pup.visits, pup.week, time, false).1 is none { continue }
      return List
        .filled_by(11, i => time + i)
        .filter_map(later => choose_activity(habits, pup.visits, pup.week, later, false).1)
    }
  }

  []
}

fn expect_names_the_soonest(pup: Pup) {
  (said, soonest) = (pup.next_expected(), first_seen(pup).min_by(it => it.due))
  expect said?.care == soonest?.care
  if said is some(named) and soonest is some(seen) {
    // A habit may shift when the day turns.
    is_today = day_of(seen.wait_end()) == day_of(pup.now)
    expect (named.due - seen.due).abs() <= if is_today { 0 } else { 45 }
  }
}

test "whatever it's busy with, it names the soonest visit that it will go to the door for" (
  nearbys: Nearbys,
  minute: Minute,
  parting_care: Care,
  since: u8,
) {
  now = time_on(day_of(march(17, "12:00")), each(minute, clock("03:10"), clock("03:55")))

  // Its memory is full, since somebody has come on every day.
  var visits = List.filled_by(15, i => Visit { care: :walk, at: now - 600 - i * 1440 })
  for it in nearbys {
    ages: List<Int> = if it.has_spare_day { [1, 2, 6] } else { [1, 2] }
    for age in ages {
      visits.push(Visit { care: it.care, at: now + it.due_in - age * 1440 })
    }

    oldest = now + it.due_in - 1440 * if it.is_fading { 14 } else { 7 }
    visits.push(Visit { care: it.care, at: oldest + it.oldest_late_by })
  }

  visits.push(Visit { care: parting_care, at: now - since % busy_for(parting_care) })
  expect_names_the_soonest(Pup.at(journal_of(visits), Week(), now))
}

test "it grows by the day, however often it's fed" {
  (once_a_day, now) = (journal_of(on_dates(:meal, [1, 2, 3], "18:00")), march(4, "12:00"))
  expect Pup.at(journal_of(three_days()), Week(), now).size()
    == Pup.at(once_a_day, Week(), now).size()
  expect Pup.at(once_a_day, Week(), march(2, "12:00")).size()
    < Pup.at(once_a_day, Week(), now).size()
}
