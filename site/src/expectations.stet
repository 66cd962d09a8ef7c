// Turns habits, which are times of day, into the particular visits that the pup is counting on.
import ./clusters { near }
import ./days { DayKind, Minute, day_of, exact_day, exact_time, hour, into_day, minute_of, time_on }
import ./journal { Care, Visit }
import ./routine { Habit }
import ./week { Week }

// Care that comes this much early still counts, so an early dinner isn't followed by a howl.
const earliest = 2 * near

pub const evening = 16 * hour

pub data Expectation { care: Care, due: Int }

pub fn Expectation.wait_start(self) -> Int { @due - near }

// The last minute of the wait.
pub fn Expectation.wait_end(self) -> Int { @due + near }

pub fn Expectation.is_met(self, visits: [Visit]) -> Bool {
  visits.any(visit => visit.care == @care and @due - earliest <= visit.at <= @wait_end())
}

pub fn Expectation.is_for_dinner(self, habits: [Habit], week: Week) -> Bool {
  claim result == counts_as_dinner(self, habits, week)

  is_dinner(@care, week.kind_of(day_of(@due)), minute_of(@due), habits)
}

// Dinner is any evening meal, or else the last meal of the day.
pub fn is_dinner(care: Care, kind: DayKind, minute: Minute, habits: [Habit]) -> Bool {
  if care != :meal { return false }
  if into_day(minute) >= into_day(evening) { return true }
  not habits.any(
    it => it.care == :meal and it.kind == kind and into_day(it.minute) > into_day(minute)
  )
}

pub fn on_day(habits: [Habit], week: Week, day: Int) -> List<Expectation> {
  habits
    .filter(habit => habit.kind == week.kind_of(day))
    .map(habit => Expectation { care: habit.care, due: time_on(day, habit.minute) })
}

// The visits that are due about now, and haven't come.
pub fn awaited(habits: [Habit], visits: [Visit], week: Week, now: Int) -> List<Expectation> {
  claim every expected in result { is_awaited(expected, habits, visits, week, now) }
  claim every expected: Expectation {
    if is_awaited(expected, habits, visits, week, now) { result.has(expected) }
  }

  var found = List<Expectation>()
  for habit in habits {
    due = now - near + minute_of(habit.minute - (now - near))
    expected = Expectation { care: habit.care, due }
    if due <= now + near
        and week.kind_of(day_of(due)) == habit.kind
        and not expected.is_met(visits) {
      found.push(expected)
    }
  }

  found
}

// The first visit that the pup hasn't yet begun to wait for. Marks can put that weeks away.
pub fn next(habits: [Habit], visits: [Visit], week: Week, now: Int) -> Expectation? {
  claim if result is some(said) {
    said.due > now + 45 and any it: Expectation {
      it.care == said.care
        and is_awaited(
          it,
          routine.learn(visits, week, day_of(said.due)).habits,
          visits,
          week,
          said.due,
        )
    }
  }

  today = day_of(now)
  var known_kinds: List<DayKind> = DayKind.all
  for day in today..=today + routine.memory_span {
    if not known_kinds.has(week.kind_of(day)) { continue }

    // By that day it may have forgotten one of today's habits, or moved it.
    by_then = routine.learn(visits, week, day).habits

    // From tomorrow on it can only forget, so a kind of day that has no habit won't gain one.
    if day > today {
      known_kinds.retain(kind => by_then.any(habit => habit.kind == kind))
    }

    for expected in on_day(by_then, week, day) {
      if expected.wait_start() <= now or expected.is_met(visits) { continue }

      // If it has only moved a little, the time that's on the clock today is still good.
      on_the_clock = on_day(habits, week, day).first_where(
        it => it.care == expected.care
          and it.wait_start() > now
          and (it.due - expected.due).abs() <= near
      )
      return on_the_clock else expected
    }
  }

  none
}

// The visit is due within 45 minutes, by a habit of that kind of day, and it hasn't come.
pub spec fn is_awaited(
  expected: Expectation,
  habits: [Habit],
  visits: [Visit],
  week: Week,
  now: Int,
) -> Bool {
  Expectation { care, due } = expected
  -45 <= due - now <= 45
    and any habit in habits {
      habit.care == care
        and habit.minute == due.floor_mod(1440)
        and habit.kind == week.exact_kind(exact_day(due))
    }
    and every visit in visits { visit.care != care or not (-90 <= visit.at - due <= 45) }
}

// It's a meal from 4 PM on, or else the last meal that's expected on its day.
pub spec fn counts_as_dinner(expected: Expectation, habits: [Habit], week: Week) -> Bool {
  day = exact_day(expected.due)
  is_last = every habit in habits {
    if habit.care == :meal and habit.kind == week.exact_kind(day) {
      exact_time(day, habit.minute) <= expected.due
    }
  }

  expected.care == :meal and (expected.due >= exact_time(day, 16 * 60) or is_last)
}
