// Why trying only the stretches that start at a visit never misses a habit.
part of clusters

// Three of the times are near the same minute on different days. Those are all among `on_days`, and
// so are the days that the times fall on, which only differ from them at about 4 AM.
pub spec fn is_regular(times: [Int], on_days: [Int]) -> Bool {
  any minute: Minute {
    on_three(on_days, day => is_seen(day, minute, times, on_days))
  }
}

pub spec fn is_seen(day: Int, minute: Minute, times: [Int], on_days: [Int]) -> Bool {
  any time in times {
    on_days.has(exact_day(time)) and -45 <= time - exact_time(day, minute) <= 45
  }
}

// On three of `days`, `offset` minutes after `minute` has a time near it, and is in one of
// `on_days`.
pub spec fn has_three_days(
  days: [Int],
  minute: Minute,
  offset: Int,
  times: [Int],
  on_days: [Int],
) -> Bool {
  on_three(days, day => counts(exact_time(day, minute) + offset, times, on_days))
}

pub spec fn counts(due: Int, times: [Int], on_days: [Int]) -> Bool {
  on_days.has(exact_day(due)) and any time in times { -45 <= time - due <= 45 }
}

pub spec fn has_no_repeats(days: [Int]) -> Bool {
  every i in 0..days.size {
    every j in 0..i { days[i] != days[j] }
  }
}

pub spec fn on_three(days: [Int], holds: fn(Int) -> Bool) -> Bool {
  any a in days {
    any b in days {
      any c in days {
        a != b and a != c and b != c and holds(a) and holds(b) and holds(c)
      }
    }
  }
}

spec fn is_in_stretch(time: Int, day: Int, start: Int) -> Bool {
  0 <= time - exact_time(day, start) <= width
}

spec fn could_be_habit(bunch: Bunch, times: [Int], on_days: [Int]) -> Bool {
  any offset in 0..=near {
    has_three_days(bunch.days, bunch.start, offset, times, on_days)
  }
}

spec fn is_at_dawn(time: Int, on_days: [Int]) -> Bool {
  (time.floor_mod(day_length) - day_start).abs() <= width and on_days.has(exact_day(time))
}

// The bunch has every day on which there's a time in its stretch.
spec fn is_complete(bunch: Bunch, times: [Int], on_days: [Int]) -> Bool {
  every day in on_days {
    every time in times {
      if is_in_stretch(time, day, bunch.start) { bunch.days.has(day) }
    }
  }
}

spec fn is_complete_at_dawn(bunch: Bunch, times: [Int], on_days: [Int]) -> Bool {
  every day in on_days {
    every time in times {
      if is_at_dawn(time, on_days) and is_in_stretch(time, day - 1, bunch.start) {
        bunch.days.has(day - 1)
      }
    }
  }
}

spec fn has_every_stretch(bunches: [Bunch], times: [Int], on_days: [Int]) -> Bool {
  every first in times {
    if on_days.has(exact_day(first)) {
      any bunch in bunches {
        bunch.start == first.floor_mod(day_length) and is_complete(bunch, times, on_days)
      }
    }
  }
}

spec fn has_every_dawn_stretch(bunches: [Bunch], times: [Int], on_days: [Int]) -> Bool {
  every first in times {
    if is_at_dawn(first, on_days) and on_days.has(exact_day(first) + 1) {
      any bunch in bunches {
        bunch.start == first.floor_mod(day_length) and is_complete_at_dawn(bunch, times, on_days)
      }
    }
  }
}

proof fn some_bunch_is_a_habit(bunches: [Bunch], times: [Int], on_days: [Int]) {
  require has_every_stretch(bunches, times, on_days)
  require has_every_dawn_stretch(bunches, times, on_days)
  claim if is_regular(times, on_days) {
    any bunch in bunches { could_be_habit(bunch, times, on_days) }
  }

  prove every minute: Minute {
    if on_three(on_days, day => is_seen(day, minute, times, on_days)) {
      any bunch in bunches { could_be_habit(bunch, times, on_days) }
    }
  } by {
    three_days_are_a_bunch(bunches, times, on_days, minute)
  }
}

// A time that came near a minute on one day.
spec data Sighting { day: Int, time: Int }

spec fn is_sighting(seen: Sighting, minute: Minute, times: [Int], on_days: [Int]) -> Bool {
  times.has(seen.time)
    and on_days.has(seen.day)
    and on_days.has(exact_day(seen.time))
    and -45 <= lateness(seen, minute) <= 45
}

spec fn lateness(seen: Sighting, minute: Minute) -> Int { seen.time - exact_time(seen.day, minute) }

spec fn sighting(day: Int, minute: Minute, times: [Int], on_days: [Int]) -> Sighting {
  claim result.day == day
  claim if on_days.has(day) and is_seen(day, minute, times, on_days) {
    is_sighting(result, minute, times, on_days)
  }

  time = times.first_where(
    it => on_days.has(exact_day(it)) and -45 <= it - exact_time(day, minute) <= 45
  ) else 0
  Sighting { day, time }
}

proof fn three_days_are_a_bunch(bunches: [Bunch], times: [Int], on_days: [Int], minute: Minute) {
  require has_every_stretch(bunches, times, on_days)
  require has_every_dawn_stretch(bunches, times, on_days)
  require on_three(on_days, day => is_seen(day, minute, times, on_days))
  claim any bunch in bunches { could_be_habit(bunch, times, on_days) }

  a = on_days.first_where(day => is_seen(day, minute, times, on_days)) else return
  b = on_days.first_where(day => day != a and is_seen(day, minute, times, on_days)) else return
  c = on_days.first_where(day => day != a and day != b and is_seen(day, minute, times, on_days))
    else return
  x = sighting(a, minute, times, on_days)
  y = sighting(b, minute, times, on_days)
  z = sighting(c, minute, times, on_days)
  if lateness(x, minute) <= min(lateness(y, minute), lateness(z, minute)) {
    the_earliest_starts_a_bunch(bunches, times, on_days, minute, x, y, z)
  } else if lateness(y, minute) <= lateness(z, minute) {
    the_earliest_starts_a_bunch(bunches, times, on_days, minute, y, x, z)
  } else {
    the_earliest_starts_a_bunch(bunches, times, on_days, minute, z, x, y)
  }
}

proof fn the_earliest_starts_a_bunch(
  bunches: [Bunch],
  times: [Int],
  on_days: [Int],
  minute: Minute,
  first: Sighting,
  second: Sighting,
  third: Sighting,
) {
  require has_every_stretch(bunches, times, on_days)
  require has_every_dawn_stretch(bunches, times, on_days)
  require first.day != second.day and first.day != third.day and second.day != third.day
  require is_sighting(first, minute, times, on_days)
    and is_sighting(second, minute, times, on_days)
    and is_sighting(third, minute, times, on_days)
  require lateness(first, minute) <= min(lateness(second, minute), lateness(third, minute))
  claim any bunch in bunches { could_be_habit(bunch, times, on_days) }

  start = first.time.floor_mod(day_length)
  late = lateness(first, minute)

  // The stretch opens on the day before or after `minute`'s, if 4 AM comes between them.
  shift = exact_day(first.time) - first.day

  // On each of the three days, it opens just as late as the first time came.
  prove exact_time(first.day + shift, start) == exact_time(first.day, minute) + late
  prove exact_time(second.day + shift, start) == exact_time(second.day, minute) + late
  prove exact_time(third.day + shift, start) == exact_time(third.day, minute) + late

  // The habit can be at `minute`, or at the stretch's start if that's later.
  offset = max(-late, 0)
  prove counts(exact_time(first.day + shift, start) + offset, times, on_days)
  prove counts(exact_time(second.day + shift, start) + offset, times, on_days)
  prove counts(exact_time(third.day + shift, start) + offset, times, on_days)
  if shift == -1 {
    prove is_at_dawn(first.time, on_days)
    prove is_at_dawn(second.time, on_days)
    prove is_at_dawn(third.time, on_days)
  }

  bunch = bunches.first_where(
    it => it.start == start
      and if shift == -1 {
        is_complete_at_dawn(it, times, on_days)
      } else {
        is_complete(it, times, on_days)
      }
  ) else return
  prove bunch.days.has(first.day + shift)
  prove bunch.days.has(second.day + shift)
  prove bunch.days.has(third.day + shift)
  prove has_three_days(bunch.days, bunch.start, offset, times, on_days)
}
