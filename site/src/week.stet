// Which of the pup's days are the weekend. Every rule and view asks here for a day's kind.
import json { Json }
import ./days { DayKind, DayOfWeek, day_of_week, exact_day_of_week }

// A week always has both kinds of day.
pub type Weekend = List<DayOfWeek>
  where not it.is_empty() and DayOfWeek.all.any(day => not it.has(day))

pub type Reach = from_today | all_days

pub type Refusal = no_days | every_day

data Change { from: Int, weekend: Weekend }
Change is Json

// The changes are in the order that they were made, and each overrides all before it from its day
// on.
pub type Week { first_weekend: Weekend = [:saturday, :sunday], changes: List<Change> = [] }
pub Week is Json

pub fn Week.new() -> Week {
  // Day 19,723 was Monday, January 1, 2024.
  claim every day: Int {
    (result.exact_kind(day) == :weekday) == ((day - 19_723).floor_mod(7) < 5)
  }

  Week {}
}

pub fn Week.of(weekend: Weekend) -> Week { Week { first_weekend: weekend } }

// The usual weekend that's in force on a day.
pub fn Week.weekend_on(self, day: Int) -> Weekend {
  @changes.last_where(change => change.from <= day)?.weekend else @first_weekend
}

pub fn Week.kind_of(self, day: Int) -> DayKind {
  claim result == @exact_kind(day)

  if @weekend_on(day).has(day_of_week(day)) { :weekend } else { :weekday }
}

pub fn Week.set_weekend(edit self, ticked: [DayOfWeek], reach: Reach, today: Int) {
  claim succeeds
    == (any day: DayOfWeek { ticked.has(day) } and any day: DayOfWeek { not ticked.has(day) })
  claim if fails { identical(self, old self) }
  claim if succeeds {
    every day: Int {
      if reach == :all_days or day >= today {
        @weekend_on(day) == ticked
      } else {
        @weekend_on(day) == (old self).weekend_on(day)
      }
    }
  }

  // A new job never rewrites the past.
  claim every day: Int {
    if reach == :from_today and day < today { @exact_kind(day) == (old self).exact_kind(day) }
  }

  if ticked.is_empty() { fail Refusal.no_days }
  weekend = Weekend.of(ticked) else fail Refusal.every_day
  match reach {
    :from_today => @changes.push(Change { from: today, weekend })
    :all_days => (@first_weekend, @changes) = (weekend, [])
  }
}

// A day's kind as the claims see it. The claims above say what `weekend_on` gives.
pub spec fn Week.exact_kind(self, day: Int) -> DayKind {
  if @weekend_on(day).has(exact_day_of_week(day)) { :weekend } else { :weekday }
}
