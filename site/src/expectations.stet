// Turns habits, which are times of day, into the particular visits that the pup is counting on.
import ./clusters { near }
import ./days {
  DayKind, Minute, day_of, day_start, exact_day, exact_time, hour, into_day, minute_of, time_on,
}
import ./journal { Care, Visit }
import ./routine { Habit }
import ./week { Week }

// Care that comes this much early still counts, so an early dinner isn't followed by a howl.
const earliest = 2 * near

pub const evening = 16 * hour
pub const howl_length = 10

pub data Expectation { care: Care, due: Int }

pub fn Expectation.wait_start(self) -> Int { @due - near }

// The last minute of the wait.
pub fn Expectation.wait_end(self) -> Int { @due + near }

pub fn Expectation.is_met(self, visits: [Visit]) -> Bool {
  visits.any(visit => visit.care == @care and @due - earliest <= visit.at <= @wait_end())
}

pub fn Expectation.is_for_dinner(self, habits: [Habit], week: Week) -> Bool {
  claim result == counts_as_dinner(self, habits, week)

  is_dinner(@care, week.kind_of(day_of(@due)), minute_of(@due), habits)
}

pub fn Expectation.is_worth_a_howl(self, habits: [Habit], week: Week, now: Int) -> Bool {
  0 < @due - now <= howl_length and @is_for_dinner(habits, week)
}

// Dinner is any evening meal, or else the last meal of the day.
pub fn is_dinner(care: Care, kind: DayKind, minute: Minute, habits: [Habit]) -> Bool {
  if care != :meal { return false }
  if into_day(minute) >= into_day(evening) { return true }
  not habits.any(
    it => it.care == :meal and it.kind == kind and into_day(it.minute) > into_day(minute)
  )
}

pub fn on_day(habits: [Habit], week: Week, day: Int) -> List<Expectation> {
  claim every it: Expectation {
    result.has(it) == (exact_day(it.due) == day and is_usual(it, habits, week))
  }

  habits
    .filter(habit => habit.kind == week.kind_of(day))
    .map(habit => Expectation { care: habit.care, due: time_on(day, habit.minute) })
}

// The visits that are due about now, and haven't come.
pub fn awaited(habits: [Habit], visits: [Visit], week: Week, now: Int) -> List<Expectation> {
  claim every expected in result { is_awaited(expected, habits, visits, week, now) }
  claim every expected: Expectation {
    if is_awaited(expected, habits, visits, week, now) { result.has(expected) }
  }

  var found = List<Expectation>()
  for habit in habits {
    due = now - near + minute_of(habit.minute - (now - near))
    expected = Expectation { care: habit.care, due }
    if due <= now + near
        and week.kind_of(day_of(due)) == habit.kind
        and not expected.is_met(visits) {
      found.push(expected)
    }
  }

  found
}

// The soonest visit that the pup will go to the door for, if it's busy until `free`. That may be
// overdue already, and marks can put it weeks away.
pub fn next(habits: [Habit], visits: [Visit], week: Week, now: Int, free: Int) -> Expectation? {
  proved require now <= free
  claim if result is some(said) { is_hoped_for(said.care, visits, week, max(said.due, free)) }
  claim skips_nothing(result, visits, week, exact_day(now), free)

  today = day_of(now)
  var known_kinds: List<DayKind> = DayKind.all
  for day in today..today + routine.memory_span + 1 {
    invariant if day == today {
      known_kinds == DayKind.all
    } else {
      skips_nothing(none, visits, week, today, free)
    }

    // A wait may reach across 4 AM, from the day before or after.
    if not [day - 1, day, day + 1].any(it => known_kinds.has(week.kind_of(it))) { continue }

    // By that day it may have forgotten one of today's habits, or moved it.
    by_then = routine.learn(visits, week, day).habits

    // From tomorrow on it can only forget, so a kind of day that has no habit won't gain one.
    if day > today {
      known_kinds.retain(kind => by_then.any(habit => habit.kind == kind))
    }

    expected = soonest_during(day, by_then, visits, week, free) else continue

    // If it has only moved a little, the time that's on the clock today is still good.
    on_the_clock = on_day(habits, week, day_of(expected.due)).first_where(
      it => day > today
        and it.care == expected.care
        and it.wait_start() > now
        and (it.due - expected.due).abs() <= near
    )
    said = on_the_clock else expected
    meeting = max(said.due, free)
    if day_of(meeting) == day { return said }

    // This wait runs across 4 AM. If it only has the habit on this side, it names a time here.
    other_side = routine.learn(visits, week, day_of(meeting)).habits
    if awaited(other_side, visits, week, meeting).any(it => it.care == said.care) { return said }
    return Expectation { ..expected, due: expected.due.clamp(first_minute(day), last_minute(day)) }
  }

  none
}

// The same for one of the pup's days, throughout which it has these habits.
fn soonest_during(
  day: Int,
  habits: [Habit],
  visits: [Visit],
  week: Week,
  free: Int,
) -> Expectation? {
  claim if result is some(it) {
    is_awaited(it, habits, visits, week, it.due)
      and max(free, exact_time(day, 240)) - 45 <= it.due < exact_time(day + 1, 240) + 45
      and exact_day(free) <= day
  }

  claim is_soonest(result, habits, visits, week, day, free)

  if free > last_minute(day) { return none }
  start = max(free, first_minute(day))

  // A howl comes first, so it never gets to a wait that ends during one.
  howl =
    awaited(habits, visits, week, start).first_where(it => it.is_worth_a_howl(habits, week, start))
  from = howl?.due else start
  (on_day(habits, week, day - 1) + on_day(habits, week, day) + on_day(habits, week, day + 1))
    .filter(
      it => from <= it.wait_end() and it.wait_start() <= last_minute(day) and not it.is_met(visits)
    )
    .min_by(it => it.due)
}

fn first_minute(day: Int) -> Int { time_on(day, day_start) }

fn last_minute(day: Int) -> Int { first_minute(day + 1) - 1 }

// At that time, this care is due and hasn't come.
spec fn is_hoped_for(care: Care, visits: [Visit], week: Week, time: Int) -> Bool {
  habits = routine.learn(visits, week, day_of(time)).habits
  any it: Expectation {
    it.care == care and is_awaited(it, habits, visits, week, time)
  }
}

spec fn skips_nothing(
  said: Expectation?,
  visits: [Visit],
  week: Week,
  day: Int,
  free: Int,
) -> Bool {
  is_soonest(said, routine.learn(visits, week, day).habits, visits, week, day, free)
}

// Whatever it may be at the door for on that day, once it's free, is due no sooner than `said`.
spec fn is_soonest(
  said: Expectation?,
  habits: [Habit],
  visits: [Visit],
  week: Week,
  day: Int,
  free: Int,
) -> Bool {
  every time: Int {
    every it: Expectation {
      if time >= free
          and exact_day(time) == day
          and is_awaited(it, habits, visits, week, time)
          and (it.due > time
            or not any other: Expectation { is_nearly_dinner(other, habits, visits, week, time) }) {
        said is some(named) and named.due <= it.due
      }
    }
  }
}

pub spec fn is_nearly_dinner(
  it: Expectation,
  habits: [Habit],
  visits: [Visit],
  week: Week,
  now: Int,
) -> Bool {
  is_awaited(it, habits, visits, week, now)
    and counts_as_dinner(it, habits, week)
    and 0 < it.due - now <= 10
}

// The visit is due within 45 minutes, by a habit of that kind of day, and it hasn't come.
pub spec fn is_awaited(
  expected: Expectation,
  habits: [Habit],
  visits: [Visit],
  week: Week,
  now: Int,
) -> Bool {
  Expectation { care, due } = expected
  -45 <= due - now <= 45
    and is_usual(expected, habits, week)
    and every visit in visits { visit.care != care or not (-90 <= visit.at - due <= 45) }
}

spec fn is_usual(expected: Expectation, habits: [Habit], week: Week) -> Bool {
  any habit in habits {
    habit.care == expected.care
      and habit.minute == expected.due.floor_mod(1440)
      and habit.kind == week.exact_kind(exact_day(expected.due))
  }
}

// It's a meal from 4 PM on, or else the last meal that's expected on its day.
pub spec fn counts_as_dinner(expected: Expectation, habits: [Habit], week: Week) -> Bool {
  day = exact_day(expected.due)
  is_last = every habit in habits {
    if habit.care == :meal and habit.kind == week.exact_kind(day) {
      exact_time(day, habit.minute) <= expected.due
    }
  }

  expected.care == :meal and (expected.due >= exact_time(day, 16 * 60) or is_last)
}
