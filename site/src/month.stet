// A practice month. Its pup follows the same rules as the real one, on a clock that can be wound.
import random
import ./days { day_length, day_of, day_start, hour }
import ./journal { Care, Journal, Time, Visit }
import ./lifestyles { Lifestyle }
import ./pup { Activity, Pup }

part proofs/month

pub const length_in_days = 30

// This is January 1, 2024, so the month starts on a Monday and its dates count its days.
pub const first_day = 19_723
const start = first_day * day_length + 6 * hour
pub const last_minute = (first_day + length_in_days) * day_length + day_start - 1 - start

pub type Elapsed = Int where 0 <= it <= last_minute

// The journal has the whole month from the outset. The pup never sees a visit before its time, so
// the clock can be wound either way.
pub type Month {
  pub readonly lifestyle: Lifestyle,
  pub readonly elapsed: Elapsed = 0,
  // Whether the real person has given care, at any time in the month.
  pub readonly has_own_care: Bool = false,
  journal: Journal,
  // Every calm is kept, since the clock may be wound back to it.
  calms: List<Time> = [],
}

pub fn Month.new(lifestyle: Lifestyle, seed: Int) -> Month {
  claim result.lifestyle == lifestyle and result.elapsed == 0 and not result.has_own_care
  claim result.calms.is_empty()

  var rng = random.new(seed), script = Journal()
  for days_in in 0..length_in_days {
    for visit in lifestyle.visits_on(first_day + days_in, days_in, edit rng) { script.log(visit) }
  }

  Month { lifestyle, journal: script }
}

pub fn Month.pup(self) -> Pup {
  claim result.now == start + @elapsed and result.visits == @journal.until(result.now)
  claim result.week == @lifestyle.week()
  claim result.is_calm == any petted in @calms { petted <= result.now <= petted + 9 }

  Pup.at(@journal, @lifestyle.week(), start + @elapsed, calms: @calms)
}

// Which of the month's days a time falls on, counting from 1.
pub fn day_number_at(time: Int) -> Int { day_of(time) - first_day + 1 }

pub fn Month.day_number(self) -> Int { day_number_at(start + @elapsed) }

pub fn Month.is_over(self) -> Bool { @elapsed == last_minute }

pub fn Month.give(edit self, care: Care) {
  claim identical(self, Month { ..old self, journal: @journal, has_own_care: true })
  claim every visit: Visit {
    @journal.visits.has(visit)
      == ((old @journal).visits.has(visit) or (visit.care == care and visit.at == start + @elapsed))
  }

  @journal.log(Visit { care, at: start + @elapsed })
  @has_own_care = true
}

pub fn Month.pet(edit self) {
  claim identical(self, Month { ..old self, calms: @calms })
  claim if (old self).pup().activity == :howling {
    @calms == old @calms + [start + @elapsed] and @pup().activity == :waiting
  } else {
    @calms == old @calms
  }

  if @pup().activity == :howling { @calms.push(start + @elapsed) }
}

pub fn Month.wind(edit self, minutes: Int) {
  claim identical(self, Month { ..old self, elapsed: @elapsed })
  claim @elapsed == max(0, min(old @elapsed + minutes, last_minute))

  @elapsed = (@elapsed + minutes).clamp(0, last_minute)
}

// Playing hurries through the quiet hours, and lingers on what's worth watching.
table minutes_a_step(activity: Activity) -> Int {
  :howling or :eating or :walking   => 1
  :waiting                          => 4
  :playing or :napping or :sleeping => 20
}

pub fn Month.step(edit self) {
  claim identical(self, Month { ..old self, elapsed: @elapsed })
  claim @elapsed > old @elapsed or @elapsed == last_minute

  @wind(minutes_a_step(@pup().activity))
}
