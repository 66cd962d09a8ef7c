// What the claims mean by an awaited visit, by dinner, and by the soonest visit. `is_awaited` and
// `counts_as_dinner` call none of the code that they check, so that one slip can't change both.
part of expectations

// At that time, this care is due and hasn't come.
spec fn is_hoped_for(care: Care, visits: [Visit], week: Week, time: Int) -> Bool {
  habits = routine.learn(visits, week, day_of(time)).habits
  any it: Expectation {
    it.care == care and is_awaited(it, habits, visits, week, time)
  }
}

spec fn skips_nothing(
  said: Expectation?,
  visits: [Visit],
  week: Week,
  day: Int,
  free: Int,
) -> Bool {
  is_soonest(said, routine.learn(visits, week, day).habits, visits, week, day, free)
}

// Whatever it may be at the door for on that day, once it's free, is due no sooner than `said`.
spec fn is_soonest(
  said: Expectation?,
  habits: [Habit],
  visits: [Visit],
  week: Week,
  day: Int,
  free: Int,
) -> Bool {
  every time: Int {
    every it: Expectation {
      if time >= free
          and exact_day(time) == day
          and is_awaited(it, habits, visits, week, time)
          and (it.due > time
            or not any other: Expectation { is_nearly_dinner(other, habits, visits, week, time) }) {
        said is some(named) and named.due <= it.due
      }
    }
  }
}

pub spec fn is_nearly_dinner(
  it: Expectation,
  habits: [Habit],
  visits: [Visit],
  week: Week,
  now: Int,
) -> Bool {
  is_awaited(it, habits, visits, week, now)
    and counts_as_dinner(it, habits, week)
    and 0 < it.due - now <= 10
}

// The visit is due within 45 minutes, by a habit of that kind of day, and it hasn't come.
pub spec fn is_awaited(
  expected: Expectation,
  habits: [Habit],
  visits: [Visit],
  week: Week,
  now: Int,
) -> Bool {
  Expectation { care, due } = expected
  -45 <= due - now <= 45
    and is_usual(expected, habits, week)
    and every visit in visits { visit.care != care or not (-90 <= visit.at - due <= 45) }
}

spec fn is_usual(expected: Expectation, habits: [Habit], week: Week) -> Bool {
  any habit in habits {
    habit.care == expected.care
      and habit.minute == expected.due.floor_mod(1440)
      and habit.kind == week.exact_kind(exact_day(expected.due))
  }
}

// It's a meal from 4 PM on, or else the last meal that's expected on its day.
pub spec fn counts_as_dinner(expected: Expectation, habits: [Habit], week: Week) -> Bool {
  day = exact_day(expected.due)
  is_last = every habit in habits {
    if habit.care == :meal and habit.kind == week.exact_kind(day) {
      exact_time(day, habit.minute) <= expected.due
    }
  }

  expected.care == :meal and (expected.due >= exact_time(day, 16 * 60) or is_last)
}
