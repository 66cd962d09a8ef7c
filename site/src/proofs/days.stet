// The calendar as the claims see it, and why midnight is no edge. The spec functions share nothing
// with the code in days.stet, so that one slip can't change both, and their numbers have no limit.
part of days

pub spec fn exact_day(time: Int) -> Int { (time - 240).floor_div(1440) }

pub spec fn exact_time(day: Int, minute: Int) -> Int {
  day * 1440 + minute + if minute < 240 { 1440 } else { 0 }
}

// Day 19,723 was Monday, January 1, 2024.
pub spec fn exact_day_of_week(day: Int) -> DayOfWeek {
  match (day - 19_723).floor_mod(7) {
    0 => :monday
    1 => :tuesday
    2 => :wednesday
    3 => :thursday
    4 => :friday
    5 => :saturday
    else => :sunday
  }
}

// On whatever day it falls, the time is no further than `limit` from this reading of the clock.
pub spec fn is_within(limit: Int, time: Int, minute: Int) -> Bool {
  (time - minute + limit).floor_mod(1440) <= 2 * limit
}

// Five to midnight and five past are ten minutes apart, and likewise for six hours either side.
pub proof fn gap_goes_round_midnight(before: Minute, after: Minute) {
  require 0 < before <= 6 * hour and after <= 6 * hour
  claim gap(day_length - before, after) == before + after
}

// Midnight doesn't split a night into two days, and so can't split it across a weekend's edge.
pub proof fn a_night_is_one_day(date: u32, before: Minute, after: Minute) {
  require before <= 12 * hour and after < 4 * hour
  claim day_of(Int(date) * day_length - before) == day_of(Int(date) * day_length + after)
}
