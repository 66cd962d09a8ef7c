// Which of the pup's days are the weekend. Every rule and view asks here for a day's kind.
import ./days { DayKind, DayOfWeek, day_of_week, exact_day_of_week }

// A week always has both kinds of day.
pub type Weekend = List<DayOfWeek>
  where not it.is_empty() and DayOfWeek.all.any(day => not it.has(day))

pub type Week { weekend: Weekend = [:saturday, :sunday] }

pub fn Week.new() -> Week {
  // Day 19,723 was Monday, January 1, 2024.
  claim every day: Int {
    (result.exact_kind(day) == :weekday) == ((day - 19_723).floor_mod(7) < 5)
  }

  Week {}
}

pub fn Week.of(weekend: Weekend) -> Week { Week { weekend } }

// The usual weekend that's in force on a day.
pub fn Week.weekend_on(self, _day: Int) -> Weekend { @weekend }

pub fn Week.kind_of(self, day: Int) -> DayKind {
  claim result == @exact_kind(day)

  if @weekend.has(day_of_week(day)) { :weekend } else { :weekday }
}

// The week as the claims see it, which shares nothing with the code above.
pub spec fn Week.exact_kind(self, day: Int) -> DayKind {
  if @weekend.has(exact_day_of_week(day)) { :weekend } else { :weekday }
}
