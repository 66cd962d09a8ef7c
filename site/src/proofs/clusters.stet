// Why trying only the stretches that start at a visit never misses a habit.
part of clusters

// The trio is made of `times`. Its days are all among `on_days`, and so are the days that its times
// fall on, which only differ from them at about 4 AM.
pub spec fn is_among(trio: Trio, times: [Int], on_days: [Int]) -> Bool {
  trio.is_regular()
    and is_sighting(trio.first, times, on_days)
    and is_sighting(trio.second, times, on_days)
    and is_sighting(trio.third, times, on_days)
}

pub spec fn is_sighting(seen: Sighting, times: [Int], on_days: [Int]) -> Bool {
  times.has(seen.time) and on_days.has(seen.day) and on_days.has(exact_day(seen.time))
}

spec fn is_regular(times: [Int], on_days: [Int]) -> Bool {
  any trio: Trio { is_among(trio, times, on_days) }
}

pub spec fn is_gathered(trio: Trio, found: [Cluster], times: [Int], on_days: [Int]) -> Bool {
  any cluster in found {
    trio.is_beside(cluster.middle)
      and has_three_days(cluster.days, cluster.middle, 0, times, on_days)
  }
}

// On three of `days`, `offset` minutes after `minute` has a time near it, and is in one of
// `on_days`.
pub spec fn has_three_days(
  days: [Int],
  minute: Minute,
  offset: Int,
  times: [Int],
  on_days: [Int],
) -> Bool {
  on_three(days, day => is_met_on_a_given_day(exact_time(day, minute) + offset, times, on_days))
}

// `due` falls on one of `on_days`, and one of the times is within 45 minutes of it.
pub spec fn is_met_on_a_given_day(due: Int, times: [Int], on_days: [Int]) -> Bool {
  on_days.has(exact_day(due)) and any time in times { -45 <= time - due <= 45 }
}

pub spec fn has_no_repeats(days: [Int]) -> Bool {
  every i in 0..days.size {
    every j in 0..i { days[i] != days[j] }
  }
}

pub spec fn on_three(days: [Int], holds: fn(Int) -> Bool) -> Bool {
  any a in days {
    any b in days {
      any c in days {
        a != b and a != c and b != c and holds(a) and holds(b) and holds(c)
      }
    }
  }
}

spec fn is_in_stretch(time: Int, day: Int, start: Int) -> Bool {
  0 <= time - exact_time(day, start) <= full_length
}

spec fn starts_at_one_of(bunch: Bunch, times: [Int]) -> Bool {
  any time in times { bunch.start == time.floor_mod(day_length) }
}

spec fn could_be_habit(bunch: Bunch, times: [Int], on_days: [Int]) -> Bool {
  any offset in 0..=near {
    has_three_days(bunch.days, bunch.start, offset, times, on_days)
  }
}

spec fn is_at_dawn(time: Int, on_days: [Int]) -> Bool {
  (time.floor_mod(day_length) - day_start).abs() <= full_length and on_days.has(exact_day(time))
}

// The bunch has every day on which there's a time in its stretch.
spec fn is_complete(bunch: Bunch, times: [Int], on_days: [Int]) -> Bool {
  every day in on_days {
    every time in times {
      if is_in_stretch(time, day, bunch.start) { bunch.days.has(day) }
    }
  }
}

spec fn is_complete_at_dawn(bunch: Bunch, times: [Int], on_days: [Int]) -> Bool {
  every day in on_days {
    every time in times {
      if is_at_dawn(time, on_days) and is_in_stretch(time, day - 1, bunch.start) {
        bunch.days.has(day - 1)
      }
    }
  }
}

spec fn has_every_stretch(bunches: [Bunch], times: [Int], on_days: [Int]) -> Bool {
  every first in times {
    if on_days.has(exact_day(first)) {
      any bunch in bunches {
        bunch.start == first.floor_mod(day_length) and is_complete(bunch, times, on_days)
      }
    }
  }
}

spec fn has_every_dawn_stretch(bunches: [Bunch], times: [Int], on_days: [Int]) -> Bool {
  every first in times {
    if is_at_dawn(first, on_days) and on_days.has(exact_day(first) + 1) {
      any bunch in bunches {
        bunch.start == first.floor_mod(day_length) and is_complete_at_dawn(bunch, times, on_days)
      }
    }
  }
}

proof fn some_bunch_is_a_habit(bunches: [Bunch], times: [Int], on_days: [Int]) {
  require has_every_stretch(bunches, times, on_days)
  require has_every_dawn_stretch(bunches, times, on_days)
  claim if is_regular(times, on_days) {
    any bunch in bunches { could_be_habit(bunch, times, on_days) }
  }

  prove every trio: Trio {
    if is_among(trio, times, on_days) {
      any bunch in bunches { could_be_habit(bunch, times, on_days) }
    }
  } by {
    the_earliest_starts_a_bunch(bunches, times, on_days, earliest_first(trio))
  }
}

spec fn starts_with_earliest(trio: Trio) -> Bool {
  Trio { minute, first, second, third } = trio
  first.lateness(minute) <= min(second.lateness(minute), third.lateness(minute))
}

spec fn earliest_first(trio: Trio) -> Trio {
  swapped = Trio { ..trio, first: trio.second, second: trio.first }
  if starts_with_earliest(trio) { return trio }
  if starts_with_earliest(swapped) { return swapped }
  Trio { ..trio, first: trio.third, third: trio.first }
}

proof fn the_earliest_starts_a_bunch(bunches: [Bunch], times: [Int], on_days: [Int], trio: Trio) {
  require has_every_stretch(bunches, times, on_days)
  require has_every_dawn_stretch(bunches, times, on_days)
  require is_among(trio, times, on_days) and starts_with_earliest(trio)
  claim any bunch in bunches { could_be_habit(bunch, times, on_days) }

  Trio { minute, first, second, third } = trio
  start = first.time.floor_mod(day_length)
  late = first.lateness(minute)

  // The stretch opens on the day before or after `minute`'s, if 4 AM comes between them.
  shift = exact_day(first.time) - first.day

  // On each of the three days, it opens just as late as the first time came.
  prove exact_time(first.day + shift, start) == exact_time(first.day, minute) + late
  prove exact_time(second.day + shift, start) == exact_time(second.day, minute) + late

  // The prover finds this one by itself, but the argument needs all three.
  prove exact_time(third.day + shift, start) == exact_time(third.day, minute) + late

  // The habit can be at `minute`, or at the stretch's start if that's later.
  offset = max(-late, 0)
  prove is_met_on_a_given_day(exact_time(first.day + shift, start) + offset, times, on_days)
  prove is_met_on_a_given_day(exact_time(second.day + shift, start) + offset, times, on_days)
  prove is_met_on_a_given_day(exact_time(third.day + shift, start) + offset, times, on_days)
  if shift == -1 {
    prove is_at_dawn(first.time, on_days)
    prove is_at_dawn(second.time, on_days)
    prove is_at_dawn(third.time, on_days)
  }

  bunch = bunches.first_where(
    it => it.start == start
      and if shift == -1 {
        is_complete_at_dawn(it, times, on_days)
      } else {
        is_complete(it, times, on_days)
      }
  ) else return
  prove bunch.days.has(first.day + shift)
  prove bunch.days.has(second.day + shift)
  prove bunch.days.has(third.day + shift)
  prove has_three_days(bunch.days, bunch.start, offset, times, on_days)
}
