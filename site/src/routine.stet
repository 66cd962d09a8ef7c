// What the pup has learned from its visits. Weekdays and weekends are learned separately.
import ./clusters { Cluster, days_to_learn, near }
import ./days {
  DayKind, Minute, day_length, day_of, gap, hour, into_day, kind_of, minute_of, time_on,
}
import ./journal { Care, Visit }

// The pup forgets whatever is more days ago than this.
pub const memory_span = 35

// Besides today, it remembers this many of the days that you came. Days when nobody came don't use
// its memory up, so a routine outlasts a holiday.
table visited_days_kept(kind: DayKind) -> Int {
  :weekday => 10
  :weekend => 6
}

// A time that some care tends to come. `days` are those when it came near that time, latest first.
pub data Habit { care: Care, kind: DayKind, minute: Minute, days: List<Int> }

// The pup expects its `habits`. Its `hunches` are seen on too few days for that. Both are in the
// order of its day.
pub type Routine { pub readonly habits: List<Habit>, pub readonly hunches: List<Habit> }

pub fn learn(visits: [Visit], today: Int) -> Routine {
  claim every habit in result.habits { is_earned(habit, visits) }
  claim every kind: DayKind {
    every care: Care {
      if is_regular(visits, care, remembered_days(visits, kind, today)) {
        any habit in result.habits { habit.care == care and habit.kind == kind }
      }
    }
  }

  var found = List<Habit>()
  for kind in DayKind.all {
    invariant every habit in found { has_true_days(habit, visits) }

    remembered = remembered_days(visits, kind, today)
    for care in Care.all {
      for cluster in usual_times(visits, care, remembered) {
        seen_on = days_near(visits, care, cluster, remembered)
        found.push(Habit { care, kind, minute: cluster.middle, days: seen_on })
      }
    }
  }

  found.sort_by(habit => into_day(habit.minute))
  Routine {
    habits: found.filter(habit => habit.days.size >= days_to_learn),
    hunches: found.filter(habit => 0 < habit.days.size < days_to_learn),
  }
}

// The habit or hunch that a visit counts toward.
pub fn Routine.pattern_of(self, visit: Visit) -> Habit? {
  (@habits + @hunches).first_where(
    it => it.care == visit.care
      and it.days.any(day => (visit.at - time_on(day, it.minute)).abs() <= near)
  )
}

// The days of one kind that the pup's memory reaches back over, latest first.
pub fn remembered_days(visits: [Visit], kind: DayKind, today: Int) -> List<Int> {
  claim are_different(result) and every day in result { kind_of(day) == kind }

  visited = Set.of(visits.map(visit => day_of(visit.at)))
  var remembered = List<Int>(), room = visited_days_kept(kind)
  for age in 0..=memory_span {
    day = today - age
    if room > 0 and kind_of(day) == kind {
      remembered.push(day)
      if age > 0 and visited.has(day) { room -= 1 }
    }
  }

  remembered
}

fn usual_times(visits: [Visit], care: Care, remembered: [Int]) -> List<Cluster> {
  oldest = remembered.last() else return []
  recent = visits.filter(visit => visit.care == care and day_of(visit.at) >= oldest)
  clusters.find(recent.map(visit => Int(visit.at)), remembered)
}

// Those of a cluster's days on which the care really came near its middle.
fn days_near(visits: [Visit], care: Care, cluster: Cluster, remembered: [Int]) -> List<Int> {
  claim if are_different(remembered) { are_different(result) }
  claim every day in result {
    remembered.has(day) and came_on(day, visits, care, cluster.middle)
  }

  var found = List<Int>()
  for day in remembered {
    if not cluster.days.has(day) { continue }
    time = time_on(day, cluster.middle)
    if visits.any(visit => visit.care == care and (visit.at - time).abs() <= near) {
      found.push(day)
    }
  }

  found
}

// The rule. There are three different days of the habit's own kind, and on each of them this care
// came within 45 minutes of the habit's time.
pub spec fn is_earned(habit: Habit, visits: [Visit]) -> Bool {
  habit.days.size >= 3 and has_true_days(habit, visits)
}

spec fn has_true_days(habit: Habit, visits: [Visit]) -> Bool {
  are_different(habit.days) and every day in habit.days {
    kind_of(day) == habit.kind and came_on(day, visits, habit.care, habit.minute)
  }
}

spec fn came_on(day: Int, visits: [Visit], care: Care, minute: Minute) -> Bool {
  date = if minute < 4 * hour { day + 1 } else { day }
  any visit in visits {
    visit.care == care and -45 <= visit.at - (date * day_length + minute) <= 45
  }
}

spec fn are_different(latest_first: [Int]) -> Bool {
  every i in 0..latest_first.size {
    every j in 0..i { latest_first[i] < latest_first[j] }
  }
}

// The promise that goes with the rule is that this much is enough. Among the visits that the pup
// remembers, this care came within 45 minutes of some one time on three remembered days.
spec fn is_regular(visits: [Visit], care: Care, remembered: [Int]) -> Bool {
  known = visits.filter(visit => remembered.has(day_of(visit.at)))
  any minute: Minute {
    remembered.count(day => came_on(day, known, care, minute)) >= 3
  }
}

// The harm to rule out is that one busy evening teaches the pup a habit, say by straddling
// midnight. This doesn't rely on where a day ends, and just asks for most of a day between visits.
pub spec fn came_three_times(visits: [Visit], care: Care, minute: Minute) -> Bool {
  any first in visits {
    any second in visits {
      any third in visits {
        is_like(first, care, minute)
          and is_like(second, care, minute)
          and is_like(third, care, minute)
          and first.at + 22 * hour < second.at
          and second.at + 22 * hour < third.at
      }
    }
  }
}

spec fn is_like(visit: Visit, care: Care, minute: Minute) -> Bool {
  visit.care == care and gap(minute_of(visit.at), minute) <= 45
}

pub proof fn no_habit_is_learned_overnight(habit: Habit, visits: [Visit]) {
  require is_earned(habit, visits)
  claim came_three_times(visits, habit.care, habit.minute)
}
