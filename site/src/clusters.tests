import ./days { day_of }
import ./helpers { clock, march }

// Each text has the times of one date, starting on the first of March.
fn middles_of(dates: [Str]) -> List<Minute> {
  var times = List<Int>()
  for i, date in dates {
    for time in date.split(' ') { times.push(march(i + 1, time)) }
  }

  on_days = List.filled_by(dates.size + 1, i => day_of(march(i, "12:00")))
  find(times, on_days, 90, cluster => cluster.days.size >= 3).map(cluster => cluster.middle)
}

expect middles_of([]).is_empty()
expect middles_of(["18:00", "18:10", "18:31"]) == [clock("18:14")]
expect middles_of(["18:00", "19:30"]) == [clock("18:45")]
expect middles_of(["18:00", "19:31"]) == [clock("18:00"), clock("19:31")]

test "the cluster with more days comes first" {
  expect middles_of(["07:00 18:00", "07:20 18:00", "18:00"]) == [clock("18:00"), clock("07:10")]
}

test "second helpings don't drag a cluster later" {
  expect middles_of(["18:00 18:30 18:40 18:50", "18:00", "18:00"]) == [clock("18:00")]
}

test "times on both sides of midnight average to midnight, and not to noon" {
  expect middles_of(["23:50", "23:40", "12:00", "00:30"]) == [clock("00:00"), clock("12:00")]
}

test "the turn of the pup's own day doesn't split a cluster either" {
  expect middles_of(["03:50", "04:13", "03:57"]) == [clock("04:00")]
}

test "a cluster moves to the nearest minute at which it's a habit, or the earlier of two" {
  (allowed, nearest) = each((["17:50", "18:09"], "18:09"), (["17:50", "18:10"], "17:50"))
  six = march(1, "18:00")
  found = find([six], [day_of(six)], 90, cluster => allowed.any(it => clock(it) == cluster.middle))
  expect found.map(cluster => cluster.middle) == [clock(nearest)]
}
