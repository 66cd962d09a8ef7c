// What the claims mean by a remembered day and an earned habit, and why no habit is missed or
// learned overnight.
part of routine

// Besides today, the pup's memory reaches back over ten weekdays and six weekend days that had a
// visit, for up to five weeks.
pub spec fn is_remembered(
  day: Int,
  kind: DayKind,
  visits: [Visit],
  week: Week,
  today: Int,
) -> Bool {
  week.exact_kind(day) == kind
    and today - 35 <= day <= today
    and visited_since(day, kind, visits, week, today) < if kind == :weekday { 10 } else { 6 }
}

spec fn visited_since(day: Int, kind: DayKind, visits: [Visit], week: Week, today: Int) -> Int {
  claim result >= 0

  next = day + 1
  if next >= today { return 0 }
  visited_since(next, kind, visits, week, today)
    + if week.exact_kind(next) == kind and was_visited(next, visits) { 1 } else { 0 }
}

spec fn was_visited(day: Int, visits: [Visit]) -> Bool {
  any visit in visits { exact_day(visit.at) == day }
}

// The rule. There are three different remembered days of the habit's own kind, and on each of them
// a visit taught it.
pub spec fn is_earned(habit: Habit, visits: [Visit], week: Week, today: Int) -> Bool {
  habit.days.size >= 3 and has_true_days(habit, visits, week, today)
}

spec fn has_true_days(habit: Habit, visits: [Visit], week: Week, today: Int) -> Bool {
  is_latest_first(habit.days) and every day in habit.days {
    is_remembered(day, habit.kind, visits, week, today)
      and any visit in visits { teaches(visit, habit, day, week) }
  }
}

// The visit is this care, within 45 minutes of the habit's time on that day. It has to fall on the
// habit's kind of day itself, so no visit teaches both a weekday and a weekend habit.
pub spec fn teaches(visit: Visit, habit: Habit, day: Int, week: Week) -> Bool {
  visit.care == habit.care
    and -45 <= visit.at - exact_time(day, habit.minute) <= 45
    and week.exact_kind(exact_day(visit.at)) == habit.kind
}

spec fn has_time_near(day: Int, minute: Minute, times: [Int]) -> Bool {
  any time in times { -45 <= time - exact_time(day, minute) <= 45 }
}

// The order is strict, so the days are all different too.
spec fn is_latest_first(days: [Int]) -> Bool {
  every i in 0..days.size {
    every j in 0..i { days[i] < days[j] }
  }
}

// The promise that goes with the rule is that this much is enough. Any three remembered visits that
// are near one time on different days have a habit beside them, whatever other habits there are.
pub spec fn misses_nothing(habits: [Habit], visits: [Visit], week: Week, today: Int) -> Bool {
  every kind: DayKind {
    every care: Care { is_learned(habits, care, kind, visits, week, today) }
  }
}

spec fn is_learned(
  habits: [Habit],
  care: Care,
  kind: DayKind,
  visits: [Visit],
  week: Week,
  today: Int,
) -> Bool {
  every trio: Trio {
    if trio.is_regular()
        and is_logged(trio.first, care, kind, visits, week, today)
        and is_logged(trio.second, care, kind, visits, week, today)
        and is_logged(trio.third, care, kind, visits, week, today) {
      has_habit_beside(trio, habits, care, kind)
    }
  }
}

// The two days here only differ if 4 AM comes between the visit and the trio's time.
spec fn is_logged(
  seen: Sighting,
  care: Care,
  kind: DayKind,
  visits: [Visit],
  week: Week,
  today: Int,
) -> Bool {
  came_at(seen.time, care, visits)
    and is_remembered(seen.day, kind, visits, week, today)
    and is_remembered(exact_day(seen.time), kind, visits, week, today)
}

spec fn came_at(time: Int, care: Care, visits: [Visit]) -> Bool {
  any visit in visits { visit.care == care and visit.at == time }
}

spec fn has_habit_beside(trio: Trio, habits: [Habit], care: Care, kind: DayKind) -> Bool {
  any habit in habits {
    habit.care == care
      and habit.kind == kind
      and habit.days.size >= 3
      and trio.is_beside(habit.minute)
  }
}

pub proof fn a_trio_has_a_habit(
  trio: Trio,
  habits: [Habit],
  care: Care,
  kind: DayKind,
  visits: [Visit],
  week: Week,
  today: Int,
) {
  require misses_nothing(habits, visits, week, today) and trio.is_regular()
  require is_logged(trio.first, care, kind, visits, week, today)
  require is_logged(trio.second, care, kind, visits, week, today)
  require is_logged(trio.third, care, kind, visits, week, today)
  claim has_habit_beside(trio, habits, care, kind)
}

// The harm to rule out is that one busy evening teaches the pup a habit, say by straddling
// midnight. This doesn't rely on where a day ends, and just asks for most of a day between visits.
pub spec fn came_three_times(visits: [Visit], care: Care, minute: Minute) -> Bool {
  any first in visits {
    any second in visits {
      any third in visits {
        is_like(first, care, minute)
          and is_like(second, care, minute)
          and is_like(third, care, minute)
          and first.at + 22 * hour < second.at
          and second.at + 22 * hour < third.at
      }
    }
  }
}

spec fn is_like(visit: Visit, care: Care, minute: Minute) -> Bool {
  visit.care == care and gap(minute_of(visit.at), minute) <= 45
}

pub proof fn no_habit_is_learned_overnight(habit: Habit, visits: [Visit], week: Week, today: Int) {
  require is_earned(habit, visits, week, today)
  claim came_three_times(visits, habit.care, habit.minute)
}
