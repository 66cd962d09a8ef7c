// The pup's calendar. A *time* is a count of minutes on the person's own wall clock, from the start
// of 1970, so six o'clock is still six o'clock after the clocks change. A *day* counts from then
// too.
import json { Json }

part proofs/days

pub const hour = 60
pub const day_length = 24 * hour

// The pup's day turns over at four in the morning, so a late night belongs to the evening before.
pub const day_start = 4 * hour

// A reading of the clock, in minutes after midnight.
pub type Minute = Int where 0 <= it < day_length

pub type DayKind = weekday | weekend
pub DayKind is Json

pub type DayOfWeek = monday | tuesday | wednesday | thursday | friday | saturday | sunday
pub DayOfWeek is Json

pub fn minute_of(time: Int) -> Minute {
  claim result == time.floor_mod(1440)

  time.floor_mod(day_length)
}

pub fn day_of(time: Int) -> Int {
  claim result == exact_day(time)

  (time - day_start).floor_div(day_length)
}

// How far into the pup's day a reading comes, which puts 1 AM after 11 PM.
pub fn into_day(minute: Minute) -> Minute { minute_of(minute - day_start) }

// The time at which the clock shows `minute` during one of the pup's days.
pub fn time_on(day: Int, minute: Minute) -> Int {
  claim day_of(result) == day and minute_of(result) == minute
  claim result == exact_time(day, minute)

  day * day_length + day_start + into_day(minute)
}

pub fn day_of_week(day: Int) -> DayOfWeek {
  claim result == exact_day_of_week(day)

  // Day 0 was a Thursday.
  DayOfWeek.all[(day.floor_mod(7) + 3) % 7]
}

// The minutes between two readings, going the shorter way round the clock.
pub fn gap(a: Minute, b: Minute) -> Int {
  claim result == min((a - b).floor_mod(day_length), (b - a).floor_mod(day_length))

  direct = (a - b).abs()
  min(direct, day_length - direct)
}
