import time
import ./days { DayKind, Minute }
import ./journal { Care, Journal, Visit }
import ./week { Run, Week, Weekend }

// Reads a time of day such as "18:30".
pub fn clock(text: Str) -> Minute {
  read = time.TimeOfDay.parse(text) else panic("that isn't a time of day")
  read.hour * 60 + read.minute
}

// A time on a date in March 2027, whose first day is a Monday. Later dates run on into April, and
// dates of 0 and below count back into February.
pub fn march(date: Int, time_of_day: Str) -> Int {
  first = time.Date { year: 2027, month: 3, day: 1 }
  (first.day_number() + date - 1) * 1440 + clock(time_of_day)
}

pub fn day_in_march(date: Int) -> Int { march(date, "00:00") / 1440 }

pub fn run_of(first: Int, last: Int, kind: DayKind) -> Run {
  Run { first: day_in_march(first), last: day_in_march(last), kind }
}

// The same care at the same time on each of these dates in March.
pub fn on_dates(care: Care, dates: [Int], time_of_day: Str) -> List<Visit> {
  dates.map(date => Visit { care, at: march(date, time_of_day) })
}

// The same care at the same time on February 24, 25 and 26, which is just enough for a habit.
pub fn last_week(care: Care, time_of_day: Str) -> List<Visit> {
  on_dates(care, [-4, -3, -2], time_of_day)
}

pub fn last_weeks_dinners() -> List<Visit> { last_week(:meal, "18:00") }

pub fn last_weeks_routine() -> List<Visit> {
  last_week(:walk, "10:00") + last_weeks_dinners() + last_week(:bedtime, "22:30")
}

// February 15 to 19 and 22 to 26.
pub const ten_weekdays: List<Int> = [-13, -12, -11, -10, -9, -6, -5, -4, -3, -2]

// Some care at 6:00 PM on all ten weekdays, and at 4:40 on seven of them.
pub fn dinners_and_snacks(care: Care = :meal) -> List<Visit> {
  on_dates(care, ten_weekdays, "18:00") + on_dates(care, [-13, -11, -10, -6, -5, -4, -2], "16:40")
}

pub fn journal_of(visits: [Visit]) -> Journal {
  var logged = Journal()
  for visit in visits { logged.log(visit) }

  logged
}

pub fn week_marked(runs: [Run], weekend: Weekend = [:saturday, :sunday]) -> Week {
  var marked = Week.of(weekend)
  for run in runs {
    marked.mark(run, day_in_march(1)) catch _ { panic("that can't be marked") }
  }

  marked
}

// Up to five weeks of one kind of day, from a date in March or April.
pub data Stint { from: Int where 1 <= it <= 40, days: Int where 1 <= it <= 35, kind: DayKind }
pub data AnyWeek { weekend: Weekend, stints: List<Stint> where it.size <= 3 }

pub fn AnyWeek.week(self) -> Week {
  week_marked(@stints.map(it => run_of(it.from, it.from + it.days - 1, it.kind)), weekend: @weekend)
}
