// Visits on both sides of midnight count as close together, and so do those on both sides of 4 AM.
import ./days { Minute, minute_of }
import ./helpers { clock, on_dates }
import ./pup { doing }
import ./routine { Habit, expected, meal_near, routine_on, summary }

// Meals on a few weekdays running, up to three hours from the usual time. The offset is in tens of
// minutes, so that clusters often tie.
data Streak {
  from: Int where 1 <= it <= 3,
  days: Int where 1 <= it <= 3,
  tens: Int where -18 <= it <= 18,
}

type Streaks = List<Streak> where it.size <= 6

test "uneven bedtimes on both sides of midnight make a habit" {
  visits = on_dates(:bedtime, [1, 2], "23:20") + on_dates(:bedtime, [4], "00:40")
  expect summary(routine_on(4, visits).habits) == [(clock("23:55"), 3)]
}

test "visits on both sides of midnight make one habit, even from Friday into Saturday" {
  visits = on_dates(:meal, [3, 4], "23:55") + on_dates(:meal, [6], "00:10")
  expect expected(visits, 6) == [clock("00:00")]
}

test "a second helping just after midnight doesn't make a second habit" {
  visits = on_dates(:meal, [1, 2, 3], "23:55") + on_dates(:meal, [2, 3, 4], "00:05")
  expect expected(visits, 5) == [clock("23:55")]
}

test "two nights aren't three days, though they touch three dates" {
  visits = on_dates(:meal, [1, 2], "23:55") + on_dates(:meal, [2, 3], "00:05")
  expect expected(visits, 3).is_empty()
}

// What these meals teach, with each time counted from the one that they're round.
fn learned_round(usual: Minute, streaks: [Streak]) -> List<Habit> {
  visits = streaks.flat_map(
    streak => List.filled_by(streak.days, i => meal_near(usual, streak.from + i, 10 * streak.tens))
  )
  learned = routine_on(8, visits)
  (learned.habits + learned.hunches).map(it => Habit { ..it, minute: minute_of(it.minute - usual) })
}

test "meals round midnight teach just what the same meals round noon do" (streaks: Streaks) {
  expect learned_round(clock("00:00"), streaks) == learned_round(clock("12:00"), streaks)
}

test "a wait carries on through midnight, even from Friday into Saturday" {
  visits = on_dates(:meal, [2, 3, 4], "00:05")
  expect doing(visits, 5, "23:58") == :howling and doing(visits, 6, "00:02") == :howling
  expect doing(visits, 6, "00:50") == :waiting
  expect doing(visits, 7, "23:58") == :playing and doing(visits, 8, "00:02") == :playing
}

test "visits on both sides of four in the morning make one habit too" {
  expect expected(on_dates(:meal, [3, 4], "04:04") + on_dates(:meal, [5], "03:52"), 6)
    == [clock("04:00")]
}

test "a habit stays just before 4 AM, if its average would put Friday night on Saturday" {
  visits = on_dates(:meal, [2, 6], "03:58") + on_dates(:meal, [4], "04:03")
  expect expected(visits, 8) == [clock("03:59")]
}

test "a breakfast before 4 AM doesn't stop Monday's or Saturday's from counting" {
  weekdays = on_dates(:meal, [1, 2], "05:00") + on_dates(:meal, [4], "03:55")
  expect expected(weekdays, 4) == [clock("04:38")]

  weekends = on_dates(:meal, [6, 13], "05:00") + on_dates(:meal, [7], "03:55")
  expect expected(weekends, 13, kind: :weekend) == [clock("04:38")]
}

test "a breakfast before 4 AM doesn't stop the oldest remembered day's from counting" {
  visits = on_dates(:meal, [2, 3], "05:00") + on_dates(:meal, [4], "03:55")
  expect expected(visits, 37) == [clock("04:38")]
  expect expected(visits, 38).is_empty()
}

test "a hunch that runs into Saturday doesn't use up the Friday that a habit needs" {
  early = on_dates(:meal, [4], "03:50") + on_dates(:meal, [5, 6], "05:10")
  expect expected(early + on_dates(:meal, [1, 2], "06:40"), 8) == [clock("05:55")]
}
