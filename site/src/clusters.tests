import ./days { day_of }
import ./helpers { clock, march }

// Each text has the times of one date, starting on the first of March.
fn middles_of(dates: [Str]) -> List<Minute> {
  var times = List<Int>()
  for i, date in dates {
    for time in date.split(' ') { times.push(march(i + 1, time)) }
  }

  on_days = List.filled_by(dates.size + 1, i => day_of(march(i, "12:00")))
  find(times, on_days).map(cluster => cluster.middle)
}

expect middles_of([]).is_empty()
expect middles_of(["18:00", "18:10", "18:31"]) == [clock("18:14")]
expect middles_of(["18:00", "19:30"]) == [clock("18:45")]
expect middles_of(["18:00", "19:31"]) == [clock("18:00"), clock("19:31")]

test "the cluster with more days comes first" {
  expect middles_of(["07:00 18:00", "07:20 18:00", "18:00"]) == [clock("18:00"), clock("07:10")]
}

test "second helpings don't drag a cluster later" {
  expect middles_of(["18:00 18:30 18:40 18:45", "18:00", "18:00"]) == [clock("18:00")]
  expect middles_of(["18:00 18:30 18:40 18:50", "18:00", "18:00"])
    == [clock("18:00"), clock("18:50")]
}

test "times on both sides of midnight average to midnight, and not to noon" {
  expect middles_of(["23:50", "23:40", "12:00", "00:30"]) == [clock("00:00"), clock("12:00")]
}

test "the turn of the pup's own day doesn't split a cluster either" {
  expect middles_of(["03:50", "04:13", "03:57"]) == [clock("04:00")]
}

test "a second helping counts toward the nearest habit, and the earlier of two that tie wins" {
  (second_helping, nearest) = each(("18:00", "17:15"), ("18:09", "17:24"), ("18:10", "16:55"))
  times = [march(1, "16:10"), march(1, second_helping), march(2, "17:40"), march(3, "17:40")]
  on_days = [3, 2, 1].map(date => day_of(march(date, "12:00")))
  bunch = bunch_from(clock("16:10"), times, on_days)
  expect bunch.nearest_habit(times, on_days) == clock(nearest) - bunch.start
}

test "another habit's visit can keep a bunch at its average, but can't draw it anywhere else" {
  (snack, early, middle) = each(("16:30", "17:50", "17:23"), ("16:10", "17:40", "16:55"))
  unclaimed = [march(1, snack), march(2, early), march(3, early)]
  on_days = [3, 2, 1].map(date => day_of(march(date, "12:00")))
  (bunch, offset) = best_bunch(unclaimed + [march(1, "18:00")], unclaimed, on_days, [])
    else panic("there are visits")
  expect bunch.start + offset == clock(middle)
}
