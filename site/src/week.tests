import ./helpers { day_in_march, run_of }

// The dates of March that are weekend days, up to the 14th.
fn weekend_dates(week: Week) -> List<Int> {
  List.filled_by(14, i => i + 1).filter(date => week.kind_of(day_in_march(date)) == :weekend)
}

test "each change from today on leaves the earlier days as they were" {
  var week = Week()
  week.set_weekend([:tuesday, :wednesday], :from_today, day_in_march(1))
  week.set_weekend([:friday, :saturday], :from_today, day_in_march(8))
  expect weekend_dates(week) == [2, 3, 12, 13]
  expect week.kind_of(day_in_march(-5)) == :weekday and week.kind_of(day_in_march(0)) == :weekend

  week.set_weekend([:monday, :thursday], :all_days, day_in_march(9))
  expect weekend_dates(week) == [1, 4, 8, 11]
}

test "a change from today on holds for good, even if the clock was set back before it" {
  var week = Week()
  week.set_weekend([:monday], :from_today, day_in_march(8))
  week.set_weekend([:friday], :from_today, day_in_march(7))
  expect weekend_dates(week) == [6, 12]
}

test "a weekend of no days or of all seven is refused" {
  var week = Week()
  reach = each(Reach.from_today, Reach.all_days)
  expect week.set_weekend([], reach, 0) fails Refusal.no_days
  expect week.set_weekend(DayOfWeek.all, reach, 0) fails Refusal.every_day
  expect week == Week()
  expect week.set_weekend(DayOfWeek.all[1..], reach, 0) succeeds
}

test "a mark replaces older ones on just its dates, and outlasts a change of weekend" {
  var week = Week()
  today = day_in_march(1)
  week.mark(run_of(8, 12, :weekend), today)
  week.mark(run_of(10, 10, :weekday), today)
  expect week.runs() == [run_of(8, 9, :weekend), run_of(10, 10, :weekday), run_of(11, 12, :weekend)]

  // The mark on Wednesday agreed with the usual week, and was kept all the same.
  week.set_weekend([:wednesday], each(Reach.from_today, Reach.all_days), today)
  expect weekend_dates(week) == [3, 8, 9, 11, 12]
  week.unmark(run_of(10, 10, :weekday))
  expect weekend_dates(week) == [3, 8, 9, 10, 11, 12] and week.runs().size == 2
}

test "a mark may reach 365 days either way, and no further" {
  var week = Week()
  today = day_in_march(1)
  expect week.mark(run_of(12, 8, :weekend), today) fails Refusal.backward
  expect week.mark(run_of(1, 367, :weekend), today) fails Refusal.too_far
  expect week.mark(run_of(-365, 1, :weekend), today) fails Refusal.too_far
  expect week == Week()
  week.mark(run_of(-364, 366, :weekend), today)
  expect week.runs() == [run_of(-364, 366, :weekend)]
  expect json.decode<Week>(json.encode(week)) == week
}

type Date = Int where 1 <= it <= 21

type Step =
  | save(ticked: Weekend, reach: Reach, today: Date)
  | mark(first: Date, last: Date, kind: DayKind)
  | remove(row: u8)

// A wall calendar, with what's usual and what's marked written on each date.
data Square { is_usually_off: Bool, mark: DayKind? = none }

fn rows_on(calendar: [Square]) -> List<(Int, Int, DayKind)> {
  var rows = List<(Int, Int, DayKind)>()
  for first, square in calendar {
    kind = square.mark else continue
    if first > 0 and calendar[first - 1].mark == kind { continue }
    length = calendar[first..].find_where(it => it.mark != kind) else (calendar.size - first)
    rows.push((first, first + length - 1, kind))
  }

  rows
}

test "a week agrees with a wall calendar" (steps: List<Step>) {
  // The calendar starts on Monday the first.
  var week = Week(), calendar = List.filled_by(28, i => Square { is_usually_off: i % 7 >= 5 })
  for step in steps {
    match step {
      :save(ticked, reach, today) => {
        week.set_weekend(ticked, reach, day_in_march(today))
        from = if reach == :all_days { 0 } else { today - 1 }
        for i in from..28 {
          calendar[i].is_usually_off = ticked.has(DayOfWeek.all[i % 7])
        }
      }
      :mark(first, last, kind) if last < first => {
        expect week.mark(run_of(first, last, kind), day_in_march(1)) fails Refusal.backward
      }
      :mark(first, last, kind) => {
        week.mark(run_of(first, last, kind), day_in_march(1))
        for date in first..=last { calendar[date - 1].mark = kind }
      }
      :remove(row) => if rows_on(calendar).get(row % 3) is some((first, last, _)) {
        week.unmark(week.runs()[row % 3])
        for i in first..=last { calendar[i].mark = none }
      }
    }

    expect week.runs()
      == rows_on(calendar).map(((first, last, kind)) => run_of(first + 1, last + 1, kind))
    for i, square in calendar {
      usual = if square.is_usually_off { DayKind.weekend } else { DayKind.weekday }
      expect week.kind_of(day_in_march(i + 1)) == (square.mark else usual)
    }
  }
}
