import ./helpers { journal_of, march, on_dates }

// next_visit.tests needs these three, which are private to the pup.
pub fn awaited_with(habits: [Habit], pup: Pup, time: Int) -> Expectation? {
  choose_activity(habits, pup.visits, pup.week, time, false).1
}

pub fn when_free(pup: Pup) -> Int { pup.free_at() }

pub fn minutes_busy(care: Care) -> Int { busy_for(care) }

// Breakfast at 7, a walk at noon and dinner at 6, from Monday to Wednesday.
pub fn three_days() -> List<Visit> {
  on_dates(:meal, [1, 2, 3], "07:00")
    + on_dates(:walk, [1, 2, 3], "12:00")
    + on_dates(:meal, [1, 2, 3], "18:00")
}

pub fn doing(visits: [Visit], date: Int, time: Str) -> Activity {
  Pup.at(journal_of(visits), Week(), march(date, time)).activity
}

test "it naps, waits, howls, waits and gives up, if nobody comes" {
  (time, activity) = each(
    ("17:14", Activity.napping),
    ("17:15", Activity.waiting),
    ("17:49", Activity.waiting),
    ("17:50", Activity.howling),
    ("17:59", Activity.howling),
    ("18:00", Activity.waiting),
    ("18:45", Activity.waiting),
    ("18:46", Activity.napping),
  )
  expect doing(three_days(), 4, time) == activity
}

test "it doesn't howl for breakfast or a walk" {
  expect doing(three_days(), 4, each("06:55", "11:55")) == :waiting
}

test "if it has no evening meal, its last meal is dinner" {
  expect doing(on_dates(:meal, [1, 2, 3], "13:00"), 4, "12:55") == :howling
}

test "a late snack doesn't stop it from howling for dinner" {
  expect doing(three_days() + on_dates(:meal, [1, 2, 3], "23:00"), 4, "17:55") == :howling
}

test "it howls for dinner even while a walk is overdue" {
  expect doing(three_days() + on_dates(:walk, [1, 2, 3], "17:30"), 4, "17:55") == :howling
}

test "of two visits that are due, it waits for the earlier" {
  logged = journal_of(three_days() + on_dates(:walk, [1, 2, 3], "17:30"))
  expect Pup.at(logged, Week(), march(4, "18:15")).awaited?.care == :walk
  expect Pup.at(logged, Week(), march(4, "18:16")).awaited?.care == :meal
}

test "once it's fed, it eats, plays and naps" {
  visits = three_days() + on_dates(:meal, [4], "17:45")
  expect ["17:54", "17:55", "18:29", "18:30"].map(time => doing(visits, 4, time))
    == [:eating, :playing, :playing, :napping]
}

test "an early dinner counts, but a walk or an afternoon snack doesn't" {
  expect doing(three_days() + on_dates(:meal, [4], "16:30"), 4, "17:55") == :napping
  expect doing(three_days() + on_dates(:meal, [4], "16:29"), 4, "17:55") == :howling
  expect doing(three_days() + on_dates(:walk, [4], "17:30"), 4, "17:55") == :howling
}

test "it expects nothing of a weekend that it doesn't know, and looks forward to Monday" {
  pup = Pup.at(journal_of(three_days()), Week(), march(6, "17:55"))
  expect pup.activity == :playing
  expect pup.next_expected() == Expectation { care: :meal, due: march(8, "07:00") }
}

test "it sleeps for eight hours once it's tucked in, but gets up for breakfast" {
  expect doing(three_days() + on_dates(:bedtime, [3], "23:00"), 4, "06:14") == :sleeping
  expect doing(three_days() + on_dates(:bedtime, [3], "23:00"), 4, "06:15") == :waiting
  expect doing(on_dates(:bedtime, [3], "23:00"), 4, "06:59") == :sleeping
  expect doing(on_dates(:bedtime, [3], "23:00"), 4, "07:00") == :playing
}

test "a walk keeps it from the door for 20 minutes, and being tucked in for 90" {
  walked = three_days() + on_dates(:walk, [4], "17:10")
  expect doing(walked, 4, "17:29") == :walking and doing(walked, 4, "17:30") == :waiting
  tucked_in = three_days() + on_dates(:bedtime, [4], "16:00")
  expect doing(tucked_in, 4, "17:29") == :sleeping and doing(tucked_in, 4, "17:30") == :waiting
}

test "visits that are still to come teach it nothing" {
  expect doing(three_days(), 3, "17:55") == :napping
}

test "it grows by the day, however often it's fed" {
  (once_a_day, now) = (journal_of(on_dates(:meal, [1, 2, 3], "18:00")), march(4, "12:00"))
  expect Pup.at(journal_of(three_days()), Week(), now).size()
    == Pup.at(once_a_day, Week(), now).size()
  expect Pup.at(once_a_day, Week(), march(2, "12:00")).size()
    < Pup.at(once_a_day, Week(), now).size()
}
