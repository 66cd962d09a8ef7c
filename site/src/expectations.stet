// Turns habits, which are times of day, into the particular visits that the pup is counting on.
import ./clusters { near }
import ./days {
  DayKind, Minute, day_of, day_start, exact_day, exact_time, hour, into_day, minute_of, time_on,
}
import ./journal { Care, Visit }
import ./routine { Habit }
import ./week { Week }

part proofs/expectations

// Care that comes this much early still counts, so an early dinner isn't followed by a howl.
const earliest = 2 * near

pub const evening = 16 * hour
pub const howl_length = 10

pub data Expectation { care: Care, due: Int }

pub fn Expectation.wait_start(self) -> Int { @due - near }

// The last minute of the wait.
pub fn Expectation.wait_end(self) -> Int { @due + near }

pub fn Expectation.is_met(self, visits: [Visit]) -> Bool {
  visits.any(visit => visit.care == @care and @due - earliest <= visit.at <= @wait_end())
}

pub fn Expectation.is_for_dinner(self, habits: [Habit], week: Week) -> Bool {
  claim result == counts_as_dinner(self, habits, week)

  is_dinner(@care, week.kind_of(day_of(@due)), minute_of(@due), habits)
}

pub fn Expectation.is_worth_a_howl(self, habits: [Habit], week: Week, now: Int) -> Bool {
  0 < @due - now <= howl_length and @is_for_dinner(habits, week)
}

// Dinner is any evening meal, or else the last meal of the day.
pub fn is_dinner(care: Care, kind: DayKind, minute: Minute, habits: [Habit]) -> Bool {
  if care != :meal { return false }
  if into_day(minute) >= into_day(evening) { return true }
  not habits.any(
    it => it.care == :meal and it.kind == kind and into_day(it.minute) > into_day(minute)
  )
}

pub fn on_day(habits: [Habit], week: Week, day: Int) -> List<Expectation> {
  claim every it: Expectation {
    result.has(it) == (exact_day(it.due) == day and is_usual(it, habits, week))
  }

  habits
    .filter(habit => habit.kind == week.kind_of(day))
    .map(habit => Expectation { care: habit.care, due: time_on(day, habit.minute) })
}

// The visits that are due about now, and haven't come.
pub fn awaited(habits: [Habit], visits: [Visit], week: Week, now: Int) -> List<Expectation> {
  claim every expected in result { is_awaited(expected, habits, visits, week, now) }
  claim every expected: Expectation {
    if is_awaited(expected, habits, visits, week, now) { result.has(expected) }
  }

  var found = List<Expectation>()
  for habit in habits {
    due = now - near + minute_of(habit.minute - (now - near))
    expected = Expectation { care: habit.care, due }
    if due <= now + near
        and week.kind_of(day_of(due)) == habit.kind
        and not expected.is_met(visits) {
      found.push(expected)
    }
  }

  found
}

// The visit that "Next it expects…" names. It's the soonest that the pup will go to the door for,
// if it's busy until `free`. That may be overdue already, and marks can put it weeks away.
pub fn next(habits: [Habit], visits: [Visit], week: Week, now: Int, free: Int) -> Expectation? {
  proved require now <= free
  claim if result is some(said) { is_hoped_for(said.care, visits, week, max(said.due, free)) }
  claim skips_nothing(result, visits, week, exact_day(now), free)

  today = day_of(now)
  (day, soonest) = try first_day_at_door(visits, week, today, free)
  named = if day == today { soonest } else { soonest.by_todays_clock(habits, week, now) }

  // A wait can run across 4 AM, where the pup may forget the habit or have only just learned it. It
  // then names a time on the side where it has the habit.
  arrival = max(named.due, free)
  if day_of(arrival) == day or will_await(named.care, visits, week, arrival) {
    named
  } else {
    Expectation { ..soonest, due: soonest.due.clamp(first_minute(day), last_minute(day)) }
  }
}

// The first day on which the pup will go to the door if nobody comes, and that day's soonest visit.
// Each day is learned afresh, since by then it may have forgotten a habit or moved it.
fn first_day_at_door(visits: [Visit], week: Week, today: Int, free: Int) -> (Int, Expectation)? {
  claim if result is some((day, soonest)) {
    day >= today
      and soonest
        == soonest_during(day, routine.learn(visits, week, day).habits, visits, week, free)
  }

  claim result?.0 == today or skips_nothing(none, visits, week, today, free)

  var kinds_with_habits: List<DayKind> = DayKind.all
  for day in today..today + routine.memory_span + 1 {
    invariant if day == today {
      kinds_with_habits == DayKind.all
    } else {
      skips_nothing(none, visits, week, today, free)
    }

    if not may_have_a_wait(day, kinds_with_habits, week) { continue }
    habits = routine.learn(visits, week, day).habits
    if soonest_during(day, habits, visits, week, free) is some(soonest) { return (day, soonest) }

    // From tomorrow on it can only forget, so a kind of day that has no habit won't gain one.
    if day > today {
      kinds_with_habits.retain(kind => habits.any(habit => habit.kind == kind))
    }
  }

  none
}

// A wait may reach across 4 AM, from the day before or after.
fn may_have_a_wait(day: Int, kinds_with_habits: [DayKind], week: Week) -> Bool {
  [day - 1, day, day + 1].any(it => kinds_with_habits.has(week.kind_of(it)))
}

// If a habit will only shift a little overnight, the time that's on the clock today is still good.
// Naming that keeps the two from differing by a minute or so every evening.
fn Expectation.by_todays_clock(self, todays_habits: [Habit], week: Week, now: Int) -> Expectation {
  on_day(todays_habits, week, day_of(@due)).first_where(
    it => it.care == @care and it.wait_start() > now and (it.due - @due).abs() <= near
  ) else self
}

// Whether this care will be due at that time, by the habits that the pup will have then.
fn will_await(care: Care, visits: [Visit], week: Week, time: Int) -> Bool {
  habits = routine.learn(visits, week, day_of(time)).habits
  awaited(habits, visits, week, time).any(it => it.care == care)
}

// The soonest visit that the pup will go to the door for during one of its days, if it has these
// habits all that day and is busy until `free`. It may be due up to 45 minutes outside that day.
fn soonest_during(
  day: Int,
  habits: [Habit],
  visits: [Visit],
  week: Week,
  free: Int,
) -> Expectation? {
  claim if result is some(it) {
    is_awaited(it, habits, visits, week, it.due)
      and max(free, exact_time(day, 240)) - 45 <= it.due < exact_time(day + 1, 240) + 45
      and exact_day(free) <= day
  }

  claim is_soonest(result, habits, visits, week, day, free)

  if free > last_minute(day) { return none }
  start = max(free, first_minute(day))

  // A howl comes first, so it never gets to a wait that ends during one.
  howl =
    awaited(habits, visits, week, start).first_where(it => it.is_worth_a_howl(habits, week, start))
  from = howl?.due else start
  (on_day(habits, week, day - 1) + on_day(habits, week, day) + on_day(habits, week, day + 1))
    .filter(
      it => from <= it.wait_end() and it.wait_start() <= last_minute(day) and not it.is_met(visits)
    )
    .min_by(it => it.due)
}

fn first_minute(day: Int) -> Int { time_on(day, day_start) }

fn last_minute(day: Int) -> Int { first_minute(day + 1) - 1 }
