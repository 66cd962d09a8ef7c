// What the pup has learned from its visits. Weekdays and weekends are learned separately.
import ./clusters { Cluster, days_to_learn, near, on_three }
import ./days {
  DayKind, Minute, day_length, day_of, exact_day, exact_kind, exact_time, gap, hour, into_day,
  kind_of, minute_of, time_on,
}
import ./journal { Care, Visit }

// The pup forgets whatever is more days ago than this.
pub const memory_span = 35

// Besides today, it remembers this many of the days that you came. Days when nobody came don't use
// its memory up, so a routine outlasts a holiday.
table visited_days_kept(kind: DayKind) -> Int {
  :weekday => 10
  :weekend => 6
}

// A time that some care tends to come. `days` are those when it came near that time, latest first.
pub data Habit { care: Care, kind: DayKind, minute: Minute, days: List<Int> }

// The pup expects its `habits`. Its `hunches` are seen on too few days for that. Both are in the
// order of its day.
pub type Routine { pub readonly habits: List<Habit>, pub readonly hunches: List<Habit> }

pub fn learn(visits: [Visit], today: Int) -> Routine {
  claim every habit in result.habits { is_earned(habit, visits) }
  claim every kind: DayKind {
    every care: Care {
      if is_regular(visits, care, remembered_days(visits, kind, today)) {
        any habit in result.habits { habit.care == care and habit.kind == kind }
      }
    }
  }

  var found = List<Habit>()
  for k, kind in DayKind.all {
    invariant every done in DayKind.all[..k] {
      every care: Care {
        is_learned(found, visits, care, done, remembered_days(visits, done, today))
      }
    }

    invariant every habit in found { has_true_days(habit, visits) }

    remembered = remembered_days(visits, kind, today)
    known = visits_on(remembered, visits)
    for c, care in Care.all {
      invariant every done in Care.all[..c] { is_learned(found, visits, done, kind, remembered) }

      found.append(patterns(known, care, kind, remembered))
    }
  }

  spec unsorted = found
  found.sort_by(habit => into_day(habit.minute))
  habits = found.filter(habit => habit.days.size >= days_to_learn)
  prove every habit in unsorted {
    if habit.days.size >= 3 { habits.has(habit) }
  }

  prove every kind: DayKind {
    every care: Care {
      is_learned(unsorted, visits, care, kind, remembered_days(visits, kind, today))
    }
  }

  Routine { habits, hunches: found.filter(habit => 0 < habit.days.size < days_to_learn) }
}

// The habit or hunch that a visit counts toward.
pub fn Routine.pattern_of(self, visit: Visit) -> Habit? {
  (@habits + @hunches).first_where(
    it => it.care == visit.care
      and it.kind == kind_of(day_of(visit.at))
      and it.days.any(day => (visit.at - time_on(day, it.minute)).abs() <= near)
  )
}

// The days of one kind that the pup's memory reaches back over, latest first.
pub fn remembered_days(visits: [Visit], kind: DayKind, today: Int) -> List<Int> {
  claim are_different(result) and every day in result { kind_of(day) == kind }
  claim every day: Int { result.has(day) == is_remembered(day, kind, visits, today) }

  visited = Set.of(visits.map(visit => day_of(visit.at)))
  var remembered = List<Int>(), room = visited_days_kept(kind)
  for age in 0..memory_span + 1 {
    invariant room
      == max(0, visited_days_kept(kind) - visited_since(today - age, kind, visits, today))
    invariant every day: Int {
      remembered.has(day) == (day > today - age and is_remembered(day, kind, visits, today))
    }

    day = today - age
    prove visited.has(day) == was_visited(day, visits)
    if room > 0 and kind_of(day) == kind {
      remembered.push(day)
      if age > 0 and visited.has(day) { room -= 1 }
    }
  }

  remembered
}

// Each kind of day is learned from its own visits alone, or one near 4 AM could teach both.
fn visits_on(remembered: [Int], visits: [Visit]) -> List<Visit> {
  oldest = remembered.min() else return []
  visits.filter(visit => day_of(visit.at) >= oldest and remembered.has(day_of(visit.at)))
}

// The habits and hunches of one care, on one kind of day.
fn patterns(visits: [Visit], care: Care, kind: DayKind, remembered: [Int]) -> List<Habit> {
  proved require are_different(remembered) and every day in remembered { kind_of(day) == kind }
  claim every habit in result { has_true_days(habit, visits) }
  claim is_learned(result, visits, care, kind, remembered)

  usual_times(visits, care, remembered).map(cluster => Habit {
    care,
    kind,
    minute: cluster.middle,
    days: days_near(visits, care, cluster, remembered),
  })
}

fn usual_times(visits: [Visit], care: Care, remembered: [Int]) -> List<Cluster> {
  proved require are_different(remembered)
  claim if is_regular(visits, care, remembered) {
    any cluster in result { is_backed(cluster, visits, care, remembered) }
  }

  times = visits.filter(visit => visit.care == care).map(visit => Int(visit.at))
  prove every visit in visits {
    if visit.care == care and remembered.has(day_of(visit.at)) { times.has(visit.at) }
  }

  spec known = visits.filter(visit => remembered.has(day_of(visit.at)))
  prove every minute: Minute {
    every day in remembered {
      if came_on(day, known, care, minute) { clusters.is_seen(day, minute, times, remembered) }
    }
  }

  prove every day: Int {
    every minute: Minute {
      if clusters.counts(exact_time(day, minute), times, remembered) {
        remembered.has(day) and came_on(day, visits, care, minute)
      }
    }
  }

  clusters.find(times, remembered)
}

// Those of a cluster's days on which the care really came near its middle.
fn days_near(visits: [Visit], care: Care, cluster: Cluster, remembered: [Int]) -> List<Int> {
  claim if are_different(remembered) { are_different(result) }
  claim if is_backed(cluster, visits, care, remembered) { result.size >= 3 }
  claim every day in result {
    remembered.has(day) and came_on(day, visits, care, cluster.middle)
  }

  var found = List<Int>()
  for at, day in remembered {
    invariant every done in remembered[..at] {
      if cluster.days.has(done) and came_on(done, visits, care, cluster.middle) { found.has(done) }
    }

    if not cluster.days.has(day) { continue }
    time = time_on(day, cluster.middle)
    if visits.any(visit => visit.care == care and (visit.at - time).abs() <= near) {
      found.push(day)
    }
  }

  found
}

// Besides today, the pup's memory reaches back over ten weekdays and six weekend days that had a
// visit, for up to five weeks.
pub spec fn is_remembered(day: Int, kind: DayKind, visits: [Visit], today: Int) -> Bool {
  exact_kind(day) == kind
    and today - 35 <= day <= today
    and visited_since(day, kind, visits, today) < if kind == :weekday { 10 } else { 6 }
}

spec fn visited_since(day: Int, kind: DayKind, visits: [Visit], today: Int) -> Int {
  claim result >= 0

  next = day + 1
  if next >= today { return 0 }
  visited_since(next, kind, visits, today)
    + if exact_kind(next) == kind and was_visited(next, visits) { 1 } else { 0 }
}

spec fn was_visited(day: Int, visits: [Visit]) -> Bool {
  any visit in visits { exact_day(visit.at) == day }
}

// The rule. There are three different days of the habit's own kind, and on each of them this care
// came within 45 minutes of the habit's time.
pub spec fn is_earned(habit: Habit, visits: [Visit]) -> Bool {
  habit.days.size >= 3 and has_true_days(habit, visits)
}

spec fn has_true_days(habit: Habit, visits: [Visit]) -> Bool {
  are_different(habit.days) and every day in habit.days {
    kind_of(day) == habit.kind and came_on(day, visits, habit.care, habit.minute)
  }
}

spec fn came_on(day: Int, visits: [Visit], care: Care, minute: Minute) -> Bool {
  date = if minute < 4 * hour { day + 1 } else { day }
  any visit in visits {
    visit.care == care and -45 <= visit.at - (date * day_length + minute) <= 45
  }
}

spec fn are_different(latest_first: [Int]) -> Bool {
  every i in 0..latest_first.size {
    every j in 0..i { latest_first[i] < latest_first[j] }
  }
}

// The promise that goes with the rule is that this much is enough. Among the visits that the pup
// remembers, this care came within 45 minutes of some one time on three remembered days.
spec fn is_regular(visits: [Visit], care: Care, remembered: [Int]) -> Bool {
  known = visits.filter(visit => remembered.has(day_of(visit.at)))
  any minute: Minute {
    on_three(remembered, day => came_on(day, known, care, minute))
  }
}

// The cluster has three days that `days_near` will keep.
spec fn is_backed(cluster: Cluster, visits: [Visit], care: Care, remembered: [Int]) -> Bool {
  on_three(cluster.days, day => remembered.has(day) and came_on(day, visits, care, cluster.middle))
}

// If this care is regular, then `found` has a habit of it.
spec fn is_learned(
  found: [Habit],
  visits: [Visit],
  care: Care,
  kind: DayKind,
  remembered: [Int],
) -> Bool {
  if is_regular(visits, care, remembered) {
    any habit in found {
      habit.care == care and habit.kind == kind and habit.days.size >= 3
    }
  } else {
    true
  }
}

// The harm to rule out is that one busy evening teaches the pup a habit, say by straddling
// midnight. This doesn't rely on where a day ends, and just asks for most of a day between visits.
pub spec fn came_three_times(visits: [Visit], care: Care, minute: Minute) -> Bool {
  any first in visits {
    any second in visits {
      any third in visits {
        is_like(first, care, minute)
          and is_like(second, care, minute)
          and is_like(third, care, minute)
          and first.at + 22 * hour < second.at
          and second.at + 22 * hour < third.at
      }
    }
  }
}

spec fn is_like(visit: Visit, care: Care, minute: Minute) -> Bool {
  visit.care == care and gap(minute_of(visit.at), minute) <= 45
}

pub proof fn no_habit_is_learned_overnight(habit: Habit, visits: [Visit]) {
  require is_earned(habit, visits)
  claim came_three_times(visits, habit.care, habit.minute)
}
