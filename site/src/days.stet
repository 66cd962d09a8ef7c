// The pup's calendar. A *time* is a count of minutes on the person's own wall clock, from the start
// of 1970, so six o'clock is still six o'clock after the clocks change. A *day* counts from then
// too.
import json { Json }

pub const hour = 60
pub const day_length = 24 * hour

// The pup's day turns over at four in the morning, so a late night belongs to the evening before.
pub const day_start = 4 * hour

// A reading of the clock, in minutes after midnight.
pub type Minute = Int where 0 <= it < day_length

pub type DayKind = weekday | weekend
pub DayKind is Json

pub type DayOfWeek = monday | tuesday | wednesday | thursday | friday | saturday | sunday
pub DayOfWeek is Json

pub fn minute_of(time: Int) -> Minute {
  claim result == time.floor_mod(1440)

  time.floor_mod(day_length)
}

pub fn day_of(time: Int) -> Int {
  claim result == exact_day(time)

  (time - day_start).floor_div(day_length)
}

// How far into the pup's day a reading comes, which puts 1 AM after 11 PM.
pub fn into_day(minute: Minute) -> Minute { minute_of(minute - day_start) }

// The time at which the clock shows `minute` during one of the pup's days.
pub fn time_on(day: Int, minute: Minute) -> Int {
  claim day_of(result) == day and minute_of(result) == minute
  claim result == exact_time(day, minute)

  day * day_length + day_start + into_day(minute)
}

pub fn day_of_week(day: Int) -> DayOfWeek {
  claim result == exact_day_of_week(day)

  // Day 0 was a Thursday.
  DayOfWeek.all[(day.floor_mod(7) + 3) % 7]
}

// The minutes between two readings, going the shorter way round the clock.
pub fn gap(a: Minute, b: Minute) -> Int {
  claim result == min((a - b).floor_mod(day_length), (b - a).floor_mod(day_length))

  direct = (a - b).abs()
  min(direct, day_length - direct)
}

// The calendar as the claims see it. It shares nothing with the code above, so that one slip can't
// change both, and its numbers have no limit.
pub spec fn exact_day(time: Int) -> Int { (time - 240).floor_div(1440) }

pub spec fn exact_time(day: Int, minute: Int) -> Int {
  day * 1440 + minute + if minute < 240 { 1440 } else { 0 }
}

// Day 19,723 was Monday, January 1, 2024.
pub spec fn exact_day_of_week(day: Int) -> DayOfWeek {
  match (day - 19_723).floor_mod(7) {
    0 => :monday
    1 => :tuesday
    2 => :wednesday
    3 => :thursday
    4 => :friday
    5 => :saturday
    else => :sunday
  }
}

// On whatever day it falls, the time is no further than `limit` from this reading of the clock.
pub spec fn is_within(limit: Int, time: Int, minute: Int) -> Bool {
  (time - minute + limit).floor_mod(1440) <= 2 * limit
}

// Five to midnight and five past are ten minutes apart, and likewise for six hours either side.
pub proof fn gap_goes_round_midnight(before: Minute, after: Minute) {
  require 0 < before <= 6 * hour and after <= 6 * hour
  claim gap(day_length - before, after) == before + after
}

// Midnight doesn't split a night into two days, and so can't split it across a weekend's edge.
pub proof fn a_night_is_one_day(date: u32, before: Minute, after: Minute) {
  require before <= 12 * hour and after < 4 * hour
  claim day_of(Int(date) * day_length - before) == day_of(Int(date) * day_length + after)
}
