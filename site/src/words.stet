// The page's names for times, days and care.
import locale
import time
import ./days {
  DayKind, DayOfWeek, Minute, day_length, day_of, day_start, hour, into_day, minute_of,
}
import ./expectations { Expectation }
import ./journal { Care, Time }
import ./week { Run }

part proofs/words

pub fn clock_time(minute: Minute) -> Text {
  locale.time(time.TimeOfDay.from_ms_since_midnight(minute * 60_000))
}

pub fn time_of(at: Int) -> Text { clock_time(minute_of(at)) }

// This shortens "3:00 PM" to "3pm", and "15:00" to "15".
pub fn hour_label(minute: Minute) -> Text {
  if minute == 0 { return "midnight" }
  if minute == 12 * hour { return "noon" }
  clock_time(minute).replace(":00", "").replace(" ", "").replace("\u{202f}", "").lower_ascii()
}

// The date on a calendar, which turns at midnight as the pup's day doesn't.
pub fn date_of(at: Int) -> time.Date { time.Date.from_day_number(at.floor_div(day_length)) }

// The small hours go by the name of the evening before, as in "Friday night".
pub fn day_name(at: Int) -> Text {
  name = locale.date(date_of(at - day_start), :weekday)
  if minute_of(at) < day_start { "{name} night" } else { name }
}

pub fn name_of(day: DayOfWeek) -> Text { locale.weekday_name(Int(day) + 1) }

// This is short enough for a chart's column, as in "Tu".
pub fn two_letters(date: time.Date) -> Text { locale.date(date, :short_weekday).first_chars(2) }

// These are in the week's order, as in "Tuesday and Friday".
pub fn names_of(days: [DayOfWeek]) -> Text {
  locale.list(DayOfWeek.all.filter(day => days.has(day)).map(name_of))
}

pub table kind_name(kind: DayKind) -> Str {
  :weekday => "Weekday"
  :weekend => "Weekend"
}

pub fn dates_of(run: Run) -> Text {
  (first, last) = (time.Date.from_day_number(run.first), time.Date.from_day_number(run.last))
  if first == last { return locale.date(first) }
  "{locale.date(first, if first.year == last.year { :month_and_day } else { :medium })} to {locale.date(last)}"
}

// This names the day too, if the time alone might be taken for another day's.
pub fn when(at: Int, now: Int) -> Text {
  if date_of(at) == date_of(now) or (at - now).abs() < 6 * hour { return "at {time_of(at)}" }
  is_this_week = (at - now).abs() < 6 * day_length
  day = locale.date(date_of(at), if is_this_week { :weekday } else { :month_and_day })
  "on {day} at {time_of(at)}"
}

pub fn ago(at: Int, now: Int) -> Text {
  minutes = now - at
  if minutes == 0 { return "just now" }
  if minutes < hour { return "{minutes} min ago" }
  if minutes < 2 * day_length { return "{(minutes / hour).with_noun("hour", "hours")} ago" }
  "{day_of(now) - day_of(at)} days ago"
}

pub table plural(care: Care) -> Str {
  :meal    => "meals"
  :walk    => "walks"
  :bedtime => "bedtimes"
}

pub fn occasion(care: Care, minute: Minute) -> Str {
  match care {
    :walk => "Walk"
    :bedtime => "Bedtime"
    :meal if into_day(minute) < into_day(11 * hour) => "Breakfast"
    :meal if into_day(minute) < into_day(expectations.evening) => "Lunch"
    :meal => "Dinner"
  }
}

// This fits after "waiting for".
pub fn wish(expected: Expectation) -> Text {
  if expected.care == :walk { return "a walk" }
  occasion(expected.care, minute_of(expected.due)).lower_ascii()
}
