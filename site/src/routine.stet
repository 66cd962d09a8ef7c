// What the pup has learned from its visits. Weekdays and weekends are learned separately.
import ./clusters { Cluster, days_to_learn, near }
import ./days {
  DayKind, Minute, day_length, day_of, exact_day, exact_time, gap, hour, into_day, minute_of,
  time_on,
}
import ./journal { Care, Visit }
import ./proofs/trios { Sighting, Trio }
import ./week { Week }

part proofs/routine

// The pup forgets whatever is more days ago than this.
pub const memory_span = 35

// Besides today, it remembers this many of the days that you came. Days when nobody came don't use
// its memory up, so a routine outlasts a holiday.
table visited_days_kept(kind: DayKind) -> Int {
  :weekday => 10
  :weekend => 6
}

// A time that some care tends to come. `days` are those when it came near that time, latest first.
pub data Habit { care: Care, kind: DayKind, minute: Minute, days: List<Int> }

// The pup expects its `habits`. Its `hunches` are seen on too few days for that. Both are in the
// order of its day.
pub type Routine { pub readonly habits: List<Habit>, pub readonly hunches: List<Habit> }

pub fn learn(visits: [Visit], week: Week, today: Int) -> Routine {
  claim every habit in result.habits { is_earned(habit, visits, week, today) }
  claim misses_nothing(result.habits, visits, week, today)

  var found = List<Habit>()
  for k, kind in DayKind.all {
    invariant every done in DayKind.all[..k] {
      every care: Care { is_learned(found, care, done, visits, week, today) }
    }

    invariant every habit in found { has_true_days(habit, visits, week, today) }

    remembered = remembered_days(visits, week, kind, today)
    for c, care in Care.all {
      invariant every done in Care.all[..c] { is_learned(found, done, kind, visits, week, today) }

      times = remembered_times(visits, care, remembered)
      found.append(patterns(care, kind, times, remembered))
    }
  }

  spec unsorted = found
  found.sort_by(habit => into_day(habit.minute))
  habits = found.filter(habit => habit.days.size >= days_to_learn)
  prove every habit in unsorted {
    if habit.days.size >= 3 { habits.has(habit) }
  }

  prove every kind: DayKind {
    every care: Care { is_learned(unsorted, care, kind, visits, week, today) }
  }

  Routine { habits, hunches: found.filter(habit => 0 < habit.days.size < days_to_learn) }
}

// The habit or hunch that a visit counts toward.
pub fn Routine.pattern_of(self, visit: Visit, week: Week) -> Habit? {
  claim if result is some(habit) {
    any day in habit.days { teaches(visit, habit, day, week) }
  }

  (@habits + @hunches).first_where(
    it => it.care == visit.care
      and it.kind == week.kind_of(day_of(visit.at))
      and it.days.any(day => (visit.at - time_on(day, it.minute)).abs() <= near)
  )
}

// Whether it will still be a habit on the next day of its kind, with no more care. That's today, if
// it last came on an earlier day.
pub fn Habit.will_last(self, visits: [Visit], week: Week, today: Int) -> Bool {
  for day in max(@days[0] + 1, today)..=today + memory_span {
    if week.kind_of(day) != @kind { continue }
    return learn(visits, week, day).habits
      .any(it => it.care == @care and it.kind == @kind and gap(it.minute, @minute) <= near)
  }

  false
}

// The days of one kind that the pup's memory reaches back over, latest first.
pub fn remembered_days(visits: [Visit], week: Week, kind: DayKind, today: Int) -> List<Int> {
  claim is_latest_first(result) and every day in result { week.kind_of(day) == kind }
  claim every day: Int {
    result.has(day) == is_remembered(day, kind, visits, week, today)
  }

  visited = Set.of(visits.map(visit => day_of(visit.at)))
  var remembered = List<Int>(), room = visited_days_kept(kind)
  for age in 0..memory_span + 1 {
    invariant room
      == max(0, visited_days_kept(kind) - visited_since(today - age, kind, visits, week, today))
    invariant every day: Int {
      remembered.has(day) == (day > today - age and is_remembered(day, kind, visits, week, today))
    }

    day = today - age
    if room > 0 and week.kind_of(day) == kind {
      remembered.push(day)
      if age > 0 and visited.has(day) { room -= 1 }
    }
  }

  remembered
}

// Each kind of day is learned from its own visits alone, or one near 4 AM could teach both.
fn remembered_times(visits: [Visit], care: Care, remembered: [Int]) -> List<Int> {
  claim every visit in visits {
    if visit.care == care and remembered.has(exact_day(visit.at)) { result.has(visit.at) }
  }

  claim every time in result {
    came_at(time, care, visits) and remembered.has(exact_day(time))
  }

  // Most of a long journal is too old, which is quicker to see than that a day isn't in the list.
  oldest = remembered.min() else return []
  visits
    .filter(
      visit => visit.care == care
        and day_of(visit.at) >= oldest
        and remembered.has(day_of(visit.at))
    )
    .map(visit => Int(visit.at))
}

// The habits and hunches of one care, on one kind of day.
fn patterns(care: Care, kind: DayKind, times: [Int], remembered: [Int]) -> List<Habit> {
  proved require is_latest_first(remembered)
  claim every habit in result {
    habit.care == care
      and habit.kind == kind
      and is_latest_first(habit.days)
      and every day in habit.days {
        remembered.has(day) and has_time_near(day, habit.minute, times)
      }
  }

  claim every trio: Trio {
    if clusters.is_among(trio, times, remembered) { has_habit_beside(trio, result, care, kind) }
  }

  found = clusters.find(times, remembered)
  found.map(cluster => Habit {
    care,
    kind,
    minute: cluster.middle,
    days: days_near(cluster, times, remembered),
  })
}

// Those of a cluster's days on which the care really came near its middle.
fn days_near(cluster: Cluster, times: [Int], remembered: [Int]) -> List<Int> {
  claim if is_latest_first(remembered) { is_latest_first(result) }
  claim if clusters.has_three_days(cluster.days, cluster.middle, 0, times, remembered) {
    result.size >= 3
  }

  claim every day in result {
    remembered.has(day) and has_time_near(day, cluster.middle, times)
  }

  var found = List<Int>()
  for at, day in remembered {
    invariant every done in remembered[..at] {
      if cluster.days.has(done) and has_time_near(done, cluster.middle, times) { found.has(done) }
    }

    if not cluster.days.has(day) { continue }
    due = time_on(day, cluster.middle)
    if times.any(time => (time - due).abs() <= near) { found.push(day) }
  }

  found
}
