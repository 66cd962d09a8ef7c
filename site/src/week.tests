import ./helpers { day_in_march }

// The dates of March that are weekend days, up to the 14th.
fn weekend_dates(week: Week) -> List<Int> {
  List.filled_by(14, i => i + 1).filter(date => week.kind_of(day_in_march(date)) == :weekend)
}

test "each change from today on leaves the earlier days as they were" {
  var week = Week()
  week.set_weekend([:tuesday, :wednesday], :from_today, day_in_march(1))
  week.set_weekend([:friday, :saturday], :from_today, day_in_march(8))
  expect weekend_dates(week) == [2, 3, 12, 13]
  expect week.kind_of(day_in_march(-5)) == :weekday and week.kind_of(day_in_march(0)) == :weekend

  week.set_weekend([:monday, :thursday], :all_days, day_in_march(9))
  expect weekend_dates(week) == [1, 4, 8, 11]
}

test "a change from today on holds for good, even if the clock was set back before it" {
  var week = Week()
  week.set_weekend([:monday], :from_today, day_in_march(8))
  week.set_weekend([:friday], :from_today, day_in_march(7))
  expect weekend_dates(week) == [6, 12]
}

test "a weekend of no days or of all seven is refused" {
  var week = Week()
  reach = each(Reach.from_today, Reach.all_days)
  expect week.set_weekend([], reach, 0) fails Refusal.no_days
  expect week.set_weekend(DayOfWeek.all, reach, 0) fails Refusal.every_day
  expect week == Week()
  expect week.set_weekend(DayOfWeek.all[1..], reach, 0) succeeds
}
