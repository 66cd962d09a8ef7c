// "Next it expects…" names the soonest visit that the pup will go to the door for.
import messages
import test_tabs { wait }
import ./browsing { open_later, practice_as, read, save_mark, story_in, wind_to }
import ./days { Minute, day_of, day_start, time_on }
import ./expectations { Expectation }
import ./helpers {
  AnyWeek, clock, journal_of, last_week, last_weeks_dinners, last_weeks_routine, march, on_dates,
  run_of, week_marked,
}
import ./journal { Care, Journal, Visit }
import ./pup { Pup, awaited_with, doing, minutes_busy, three_days, when_free }
import ./routine
import ./story
import ./week { Week }

// Some care at one time of day, on a few dates running.
data Spell {
  care: Care,
  minute: Minute,
  from: Int where 1 <= it <= 21,
  days: Int where 3 <= it <= 14,
}

type Spells = List<Spell> where it.size <= 4

// Some care that's due about now. If it's fading, the oldest of its days is forgotten at 4 AM.
data Nearby {
  care: Care,
  due_in: Int where -60 <= it <= 120,
  oldest_late_by: Int where -90 <= it <= 90,
  has_spare_day: Bool,
  is_fading: Bool,
}

type Nearbys = List<Nearby> where 1 <= it.size <= 3

fn journal_with(spells: [Spell]) -> Journal {
  journal_of(spells.flat_map(it => List.filled_by(it.days, i => Visit {
    care: it.care,
    at: march(it.from + i, "00:00") + it.minute,
  })))
}

test "after an early dinner, it looks forward to breakfast" {
  pup = Pup.at(journal_of(three_days() + on_dates(:meal, [4], "16:45")), Week(), march(4, "16:50"))
  expect pup.next_expected() == Expectation { care: :meal, due: march(5, "07:00") }
}

test "it doesn't look forward to a dinner that it will have forgotten by then" {
  moved = on_dates(:meal, [1, 2, 3, 4, 5, 8, 9, 10, 11, 12], "18:00")
    + on_dates(:meal, [15, 16, 17, 18, 19, 22, 23, 24], "21:00")
  expect doing(moved, 25, "18:00") == :napping
  expect Pup.at(journal_of(moved), Week(), march(24, "22:00")).next_expected()?.due
    == march(25, "21:00")

  five_weeks_old = journal_of(on_dates(:meal, [1, 2, 3], "18:00"))
  expect Pup.at(five_weeks_old, Week(), march(36, "22:00")).next_expected() is none
}

test "if a habit will only shift overnight, it names the time that's on the clock" {
  visits =
    on_dates(:meal, [1], "18:44") + on_dates(:meal, [2, 3, 4, 5, 8, 9, 10, 11, 12, 15], "18:00")
  (tonight, tomorrow) = (march(15, "22:00"), march(16, "12:00"))
  expect Pup.at(journal_of(visits), Week(), tonight).next_expected()?.due == march(16, "18:04")
  expect Pup.at(journal_of(visits), Week(), tomorrow).next_expected()?.due == march(16, "18:00")
}

test "on every day of a routine's life, what it says is next is due when the time comes" (
  spells: Spells,
  minute: Minute,
) {
  logged = journal_with(spells)
  for date in 1..=70 {
    pup = Pup.at(logged, Week(), march(date, "00:00") + minute)
    said = pup.next_expected() else {
      expect routine.learn(pup.visits, pup.week, day_of(pup.now) + 7).habits.is_empty()
      continue
    }

    later = Pup.at(journal_of(pup.visits), Week(), max(said.due, when_free(pup)))
    due = expectations.awaited(later.routine.habits, later.visits, later.week, later.now)
    expect due.any(it => it.care == said.care)
  }
}

test "it names a dinner, and not a walk whose wait will end while it howls for that" {
  (walk, care) = each(("17:14", Care.meal), ("17:15", Care.walk))
  usual = on_dates(:walk, [1, 2, 3], walk) + on_dates(:meal, [1, 2, 3], "18:00")
  pup = Pup.at(journal_of(usual + on_dates(:bedtime, [4], "16:22")), Week(), march(4, "17:00"))
  expect pup.next_expected()?.care == care
}

test "if it will forget a habit at 4 AM, halfway through the wait, it names that wait's end" {
  logged = journal_of(on_dates(:meal, [1, 2, 3], "04:20"))
  expect Pup.at(logged, Week(), march(35, "22:00")).next_expected()?.due == march(36, "04:20")
  expect Pup.at(logged, Week(), march(36, "22:00")).next_expected()?.due == march(37, "03:59")
  expect doing(logged.visits, 37, "03:59") == :waiting
    and doing(logged.visits, 37, "04:00") == :playing
}

test "it looks past a long holiday, for as long as it will remember" {
  logged = journal_of(last_weeks_dinners())
  (last, due) = each((12, some(march(15, "18:00"))), (30, some(march(31, "18:00"))), (31, none))
  pup = Pup.at(logged, week_marked([run_of(1, last, :weekend)]), march(1, "17:55"))
  expect pup.activity == :playing and pup.next_expected()?.due == due
}

test "it looks forward to a habit that it will only have once the day has turned" {
  logged = journal_of(on_dates(:meal, [2, 3], "05:20") + on_dates(:meal, [4], "03:50"))
  pup = Pup.at(logged, Week(), march(4, "03:50"))
  expect pup.routine.habits.is_empty() and pup.next_expected()?.due == march(5, "04:35")
}

// The visits that a watcher would see it go to the door for first, if nobody came. They watch for
// ten minutes more, since a howl comes before a visit that's overdue.
fn first_seen(pup: Pup) -> List<Expectation> {
  for day in day_of(pup.now)..day_of(pup.now) + 50 {
    habits = routine.learn(pup.visits, pup.week, day).habits
    if habits.is_empty() { continue }
    for time in max(pup.now, time_on(day, day_start))..time_on(day + 1, day_start) {
      if awaited_with(habits, pup, time) is none { continue }
      return List.filled_by(11, i => time + i).filter_map(later => awaited_with(habits, pup, later))
    }
  }

  []
}

fn expect_names_the_soonest(pup: Pup) {
  (said, soonest) = (pup.next_expected(), first_seen(pup).min_by(it => it.due))
  expect said?.care == soonest?.care
  if said is some(named) and soonest is some(seen) {
    // A habit may shift when the day turns.
    is_today = day_of(seen.wait_end()) == day_of(pup.now)
    expect (named.due - seen.due).abs() <= if is_today { 0 } else { 45 }
  }
}

test "for any week, it names the first visit that it will come to expect" (
  spells: Spells,
  any_week: AnyWeek,
  minute: Minute,
) {
  (logged, week) = (journal_with(spells), any_week.week())
  for date in 3..=45 by 6 {
    expect_names_the_soonest(Pup.at(logged, week, march(date, "00:00") + minute))
  }
}

test "whatever it's busy with, it names the soonest visit that it will go to the door for" (
  nearbys: Nearbys,
  minute: Minute,
  parting_care: Care,
  since: u8,
) {
  now = time_on(day_of(march(17, "12:00")), each(minute, clock("03:10"), clock("03:55")))

  // Its memory is full, since somebody has come on every day.
  var visits = List.filled_by(15, i => Visit { care: :walk, at: now - 600 - i * 1440 })
  for it in nearbys {
    ages: List<Int> = if it.has_spare_day { [1, 2, 6] } else { [1, 2] }
    for age in ages {
      visits.push(Visit { care: it.care, at: now + it.due_in - age * 1440 })
    }

    oldest = now + it.due_in - 1440 * if it.is_fading { 14 } else { 7 }
    visits.push(Visit { care: it.care, at: oldest + it.oldest_late_by })
  }

  visits.push(Visit { care: parting_care, at: now - since % minutes_busy(parting_care) })
  expect_names_the_soonest(Pup.at(journal_of(visits), Week(), now))
}

fn reason_at(visits: [Visit], date: Int, time: Str) -> Text {
  story.reason(Pup.at(journal_of(visits), Week(), march(date, time))).replace("\u{202f}", " ")
}

test "while it eats, it names a walk that's nearly due, or overdue"
    with Intl = messages.English {} {
  (walk, time, said) = each(
    ("18:30", "18:00", "Next it expects a walk, at 6:30 PM."),
    ("18:30", "18:09", "Next it expects a walk, at 6:30 PM."),
    ("18:30", "18:10", "It expects a walk at about 6:30 PM."),
    ("18:05", "18:05", "Next it expects a walk, at 6:05 PM."),
    ("18:05", "18:06", "It still expects a walk, which was due at 6:05 PM."),
    ("17:50", "18:00", "It still expects a walk, which was due at 5:50 PM."),
    ("17:25", "18:00", "It still expects a walk, which was due at 5:25 PM."),
    ("17:24", "18:00", "Next it expects bedtime, at 10:30 PM."),
  )
  usual = last_weeks_dinners() + last_week(:walk, walk) + last_week(:bedtime, "22:30")
  expect reason_at(usual + on_dates(:meal, [1], "18:00"), 1, time) == said
}

test "while it's out on a walk, it names the breakfast that it will howl for"
    with Intl = messages.English {} {
  visits = last_week(:walk, "07:00") + last_week(:meal, "07:30") + on_dates(:walk, [2], "07:00")
  expect reason_at(visits, 2, each("07:00", "07:19")) == "Next it expects breakfast, at 7:30 AM."
  expect reason_at(visits, 2, "07:20")
    == "It expects breakfast at about 7:30 AM. Pet it to calm it."
}

test "it doesn't name a walk that it will sleep through" with Intl = messages.English {} {
  (tucked_in, said) = each(
    ("21:40", "Next it expects a walk, on Tuesday at 10:15 PM."),
    ("21:31", "Next it expects a walk, on Tuesday at 10:15 PM."),
    ("21:30", "Next it expects a walk, at 10:15 PM."),
  )
  expect reason_at(last_week(:walk, "22:15") + on_dates(:bedtime, [1], tucked_in), 1, tucked_in)
    == said
}

test "it names tomorrow's day, until the visit is under six hours off"
    with Intl = messages.English {} {
  (time, said) = each(
    ("23:00", "Next it expects breakfast, on Tuesday at 5:00 AM."),
    ("23:01", "Next it expects breakfast, at 5:00 AM."),
  )
  expect reason_at(last_week(:meal, "05:00"), 1, time) == "You're usually away now. {said}"
}

test "just after dinner, it says that the walk is next, and then waits for it" with test_tabs {
  tab = open_later(last_weeks_routine() + last_week(:walk, "18:30"), march(1, "18:00"))
  tab.click("Feed")
  expect story_in(tab) == "Juniper is wolfing it down. Next it expects a walk, at 6:30 PM."
  wait(10m)
  expect story_in(tab) == "Juniper is waiting at the door. It expects a walk at about 6:30 PM."
}

test "it names a visit that's weeks off, unless it will have forgotten by then" with test_tabs {
  tab = open_later(last_weeks_dinners(), march(1, "17:55"))
  save_mark(tab, "2027-03-01", "2027-03-30", "Weekend")
  expect read(tab, ".story p") == ["Next it expects dinner, on Mar 31 at 6:00 PM."]
  save_mark(tab, "2027-03-01", "2027-03-31", "Weekend")
  expect story_in(tab).contains("It doesn't know when to expect you.")
}

test "out on its walk, Pip says that breakfast is next" with test_tabs {
  tab = practice_as("Just me")
  for day in 1..=3 {
    for (button, time) in [("Walk", "07:00"), ("Feed", "07:30")] {
      wind_to(tab, day, time)
      tab.click(button)
    }
  }

  wind_to(tab, 4, "07:00")
  tab.click("Walk")
  expect read(tab, ".date") == ["Day 4 of 30 Thursday, 7:00 AM"]
  expect story_in(tab) == "Pip is out in the meadow. Next it expects breakfast, at 7:30 AM."
  for _ in 0..2 { tab.click("+10 min") }

  expect tab.is_visible("Pip is howling at the door")
}
