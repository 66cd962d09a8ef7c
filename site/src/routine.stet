// What the pup has learned from its visits. Weekdays and weekends are learned separately.
import ./clusters { Cluster, days_to_learn, near }
import ./days {
  DayKind, Minute, day_length, day_of, exact_day, exact_time, gap, hour, into_day, minute_of,
  time_on,
}
import ./journal { Care, Visit }
import ./trios { Sighting, Trio }
import ./week { Week }

// The pup forgets whatever is more days ago than this.
pub const memory_span = 35

// Besides today, it remembers this many of the days that you came. Days when nobody came don't use
// its memory up, so a routine outlasts a holiday.
table visited_days_kept(kind: DayKind) -> Int {
  :weekday => 10
  :weekend => 6
}

// A time that some care tends to come. `days` are those when it came near that time, latest first.
pub data Habit { care: Care, kind: DayKind, minute: Minute, days: List<Int> }

// The pup expects its `habits`. Its `hunches` are seen on too few days for that. Both are in the
// order of its day.
pub type Routine { pub readonly habits: List<Habit>, pub readonly hunches: List<Habit> }

pub fn learn(visits: [Visit], week: Week, today: Int) -> Routine {
  claim every habit in result.habits { is_earned(habit, visits, week, today) }
  claim misses_nothing(result.habits, visits, week, today)

  var found = List<Habit>()
  for k, kind in DayKind.all {
    invariant every done in DayKind.all[..k] {
      every care: Care { is_learned(found, care, done, visits, week, today) }
    }

    invariant every habit in found { has_true_days(habit, visits, week, today) }

    remembered = remembered_days(visits, week, kind, today)
    for c, care in Care.all {
      invariant every done in Care.all[..c] { is_learned(found, done, kind, visits, week, today) }

      times = remembered_times(visits, care, remembered)
      found.append(patterns(care, kind, times, remembered))
    }
  }

  spec unsorted = found
  found.sort_by(habit => into_day(habit.minute))
  habits = found.filter(habit => habit.days.size >= days_to_learn)
  prove every habit in unsorted {
    if habit.days.size >= 3 { habits.has(habit) }
  }

  prove every kind: DayKind {
    every care: Care { is_learned(unsorted, care, kind, visits, week, today) }
  }

  Routine { habits, hunches: found.filter(habit => 0 < habit.days.size < days_to_learn) }
}

// The habit or hunch that a visit counts toward.
pub fn Routine.pattern_of(self, visit: Visit, week: Week) -> Habit? {
  claim if result is some(habit) {
    any day in habit.days { teaches(visit, habit, day, week) }
  }

  (@habits + @hunches).first_where(
    it => it.care == visit.care
      and it.kind == week.kind_of(day_of(visit.at))
      and it.days.any(day => (visit.at - time_on(day, it.minute)).abs() <= near)
  )
}

// Whether it will still be a habit on the next day of its kind, with no more care. That's today, if
// it last came on an earlier day.
pub fn Habit.will_last(self, visits: [Visit], week: Week, today: Int) -> Bool {
  for day in max(@days[0] + 1, today)..=today + memory_span {
    if week.kind_of(day) != @kind { continue }
    return learn(visits, week, day).habits
      .any(it => it.care == @care and it.kind == @kind and gap(it.minute, @minute) <= near)
  }

  false
}

// The days of one kind that the pup's memory reaches back over, latest first.
pub fn remembered_days(visits: [Visit], week: Week, kind: DayKind, today: Int) -> List<Int> {
  claim are_different(result) and every day in result { week.kind_of(day) == kind }
  claim every day: Int {
    result.has(day) == is_remembered(day, kind, visits, week, today)
  }

  visited = Set.of(visits.map(visit => day_of(visit.at)))
  var remembered = List<Int>(), room = visited_days_kept(kind)
  for age in 0..memory_span + 1 {
    invariant room
      == max(0, visited_days_kept(kind) - visited_since(today - age, kind, visits, week, today))
    invariant every day: Int {
      remembered.has(day) == (day > today - age and is_remembered(day, kind, visits, week, today))
    }

    day = today - age
    if room > 0 and week.kind_of(day) == kind {
      remembered.push(day)
      if age > 0 and visited.has(day) { room -= 1 }
    }
  }

  remembered
}

// Each kind of day is learned from its own visits alone, or one near 4 AM could teach both.
fn remembered_times(visits: [Visit], care: Care, remembered: [Int]) -> List<Int> {
  claim every visit in visits {
    if visit.care == care and remembered.has(exact_day(visit.at)) { result.has(visit.at) }
  }

  claim every time in result {
    came_at(time, care, visits) and remembered.has(exact_day(time))
  }

  // Most of a long journal is too old, which is quicker to see than that a day isn't in the list.
  oldest = remembered.min() else return []
  visits
    .filter(
      visit => visit.care == care
        and day_of(visit.at) >= oldest
        and remembered.has(day_of(visit.at))
    )
    .map(visit => Int(visit.at))
}

// The habits and hunches of one care, on one kind of day.
fn patterns(care: Care, kind: DayKind, times: [Int], remembered: [Int]) -> List<Habit> {
  proved require are_different(remembered)
  claim every habit in result {
    habit.care == care
      and habit.kind == kind
      and are_different(habit.days)
      and every day in habit.days {
        remembered.has(day) and has_time_near(day, habit.minute, times)
      }
  }

  claim every trio: Trio {
    if clusters.is_among(trio, times, remembered) { has_habit_beside(trio, result, care, kind) }
  }

  found = clusters.find(times, remembered)
  found.map(cluster => Habit {
    care,
    kind,
    minute: cluster.middle,
    days: days_near(cluster, times, remembered),
  })
}

// Those of a cluster's days on which the care really came near its middle.
fn days_near(cluster: Cluster, times: [Int], remembered: [Int]) -> List<Int> {
  claim if are_different(remembered) { are_different(result) }
  claim if clusters.has_three_days(cluster.days, cluster.middle, 0, times, remembered) {
    result.size >= 3
  }

  claim every day in result {
    remembered.has(day) and has_time_near(day, cluster.middle, times)
  }

  var found = List<Int>()
  for at, day in remembered {
    invariant every done in remembered[..at] {
      if cluster.days.has(done) and has_time_near(done, cluster.middle, times) { found.has(done) }
    }

    if not cluster.days.has(day) { continue }
    due = time_on(day, cluster.middle)
    if times.any(time => (time - due).abs() <= near) { found.push(day) }
  }

  found
}

spec fn has_time_near(day: Int, minute: Minute, times: [Int]) -> Bool {
  any time in times { -45 <= time - exact_time(day, minute) <= 45 }
}

// Besides today, the pup's memory reaches back over ten weekdays and six weekend days that had a
// visit, for up to five weeks.
pub spec fn is_remembered(
  day: Int,
  kind: DayKind,
  visits: [Visit],
  week: Week,
  today: Int,
) -> Bool {
  week.exact_kind(day) == kind
    and today - 35 <= day <= today
    and visited_since(day, kind, visits, week, today) < if kind == :weekday { 10 } else { 6 }
}

spec fn visited_since(day: Int, kind: DayKind, visits: [Visit], week: Week, today: Int) -> Int {
  claim result >= 0

  next = day + 1
  if next >= today { return 0 }
  visited_since(next, kind, visits, week, today)
    + if week.exact_kind(next) == kind and was_visited(next, visits) { 1 } else { 0 }
}

spec fn was_visited(day: Int, visits: [Visit]) -> Bool {
  any visit in visits { exact_day(visit.at) == day }
}

// The rule. There are three different remembered days of the habit's own kind, and on each of them
// a visit taught it.
pub spec fn is_earned(habit: Habit, visits: [Visit], week: Week, today: Int) -> Bool {
  habit.days.size >= 3 and has_true_days(habit, visits, week, today)
}

spec fn has_true_days(habit: Habit, visits: [Visit], week: Week, today: Int) -> Bool {
  are_different(habit.days) and every day in habit.days {
    is_remembered(day, habit.kind, visits, week, today)
      and any visit in visits { teaches(visit, habit, day, week) }
  }
}

// The visit is this care, within 45 minutes of the habit's time on that day. It has to fall on the
// habit's kind of day itself, so no visit teaches both a weekday and a weekend habit.
pub spec fn teaches(visit: Visit, habit: Habit, day: Int, week: Week) -> Bool {
  visit.care == habit.care
    and -45 <= visit.at - exact_time(day, habit.minute) <= 45
    and week.exact_kind(exact_day(visit.at)) == habit.kind
}

spec fn are_different(latest_first: [Int]) -> Bool {
  every i in 0..latest_first.size {
    every j in 0..i { latest_first[i] < latest_first[j] }
  }
}

// The promise that goes with the rule is that this much is enough. Any three remembered visits that
// are near one time on different days have a habit beside them, whatever other habits there are.
pub spec fn misses_nothing(habits: [Habit], visits: [Visit], week: Week, today: Int) -> Bool {
  every kind: DayKind {
    every care: Care { is_learned(habits, care, kind, visits, week, today) }
  }
}

spec fn is_learned(
  habits: [Habit],
  care: Care,
  kind: DayKind,
  visits: [Visit],
  week: Week,
  today: Int,
) -> Bool {
  every trio: Trio {
    if trio.is_regular()
        and is_logged(trio.first, care, kind, visits, week, today)
        and is_logged(trio.second, care, kind, visits, week, today)
        and is_logged(trio.third, care, kind, visits, week, today) {
      has_habit_beside(trio, habits, care, kind)
    }
  }
}

// The two days here only differ if 4 AM comes between the visit and the trio's time.
spec fn is_logged(
  seen: Sighting,
  care: Care,
  kind: DayKind,
  visits: [Visit],
  week: Week,
  today: Int,
) -> Bool {
  came_at(seen.time, care, visits)
    and is_remembered(seen.day, kind, visits, week, today)
    and is_remembered(exact_day(seen.time), kind, visits, week, today)
}

spec fn came_at(time: Int, care: Care, visits: [Visit]) -> Bool {
  any visit in visits { visit.care == care and visit.at == time }
}

spec fn has_habit_beside(trio: Trio, habits: [Habit], care: Care, kind: DayKind) -> Bool {
  any habit in habits {
    habit.care == care
      and habit.kind == kind
      and habit.days.size >= 3
      and trio.is_beside(habit.minute)
  }
}

pub proof fn a_trio_has_a_habit(
  trio: Trio,
  habits: [Habit],
  care: Care,
  kind: DayKind,
  visits: [Visit],
  week: Week,
  today: Int,
) {
  require misses_nothing(habits, visits, week, today) and trio.is_regular()
  require is_logged(trio.first, care, kind, visits, week, today)
  require is_logged(trio.second, care, kind, visits, week, today)
  require is_logged(trio.third, care, kind, visits, week, today)
  claim has_habit_beside(trio, habits, care, kind)
}

// The harm to rule out is that one busy evening teaches the pup a habit, say by straddling
// midnight. This doesn't rely on where a day ends, and just asks for most of a day between visits.
pub spec fn came_three_times(visits: [Visit], care: Care, minute: Minute) -> Bool {
  any first in visits {
    any second in visits {
      any third in visits {
        is_like(first, care, minute)
          and is_like(second, care, minute)
          and is_like(third, care, minute)
          and first.at + 22 * hour < second.at
          and second.at + 22 * hour < third.at
      }
    }
  }
}

spec fn is_like(visit: Visit, care: Care, minute: Minute) -> Bool {
  visit.care == care and gap(minute_of(visit.at), minute) <= 45
}

pub proof fn no_habit_is_learned_overnight(habit: Habit, visits: [Visit], week: Week, today: Int) {
  require is_earned(habit, visits, week, today)
  claim came_three_times(visits, habit.care, habit.minute)
}
