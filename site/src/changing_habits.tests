// The pup follows a changed routine slowly, and in the end forgets the old one.
import ./days { Minute, gap }
import ./helpers { clock, march, on_dates }
import ./journal { Visit }
import ./routine { expected, routine_on, two_working_weeks }

test "when dinner moves by an hour, the pup follows by six minutes a day" {
  var visits = on_dates(:meal, two_working_weeks, "18:00")
  for i, date in two_working_weeks {
    visits += on_dates(:meal, [date + 14], "19:00")
    expect expected(visits, date + 15) == [clock("18:06") + 6 * i]
  }
}

test "when dinner moves by hours, the new time takes three days and the old one fades in eight" {
  var visits = on_dates(:meal, two_working_weeks, "18:00")
  for i, date in two_working_weeks {
    visits += on_dates(:meal, [date + 14], "21:00")
    expect expected(visits, date + 15).has(clock("21:00")) == (i + 1 >= 3)
    expect expected(visits, date + 15).has(clock("18:00")) == (i + 1 < 8)
  }
}

test "a dinner that has moved by 85 minutes is still one habit" {
  visits = on_dates(:meal, [-6, -5, -4], "18:00") + on_dates(:meal, [-3, -2], "19:25")
  expect expected(visits, 1) == [clock("18:34")]
}

test "one odd meal moves a settled habit by under ten minutes" (odd: Minute) {
  extra = Visit { care: :meal, at: march(15, "04:00") + odd }
  learned = expected(on_dates(:meal, two_working_weeks, "18:00") + [extra], 16)
  expect learned.size == 1 and gap(learned[0], clock("18:00")) < 10
}

test "a habit outlasts a holiday, but not five weeks" {
  visits = on_dates(:meal, [1, 2, 3], "18:00")
  expect expected(visits, 36) == [clock("18:00")]
  expect expected(visits, 37).is_empty()
}

test "besides today, it remembers ten weekdays and six weekend days" {
  habits = routine_on(29, on_dates(:meal, List.filled_by(28, i => i + 1), "18:00")).habits
  expect habits.map(habit => (habit.kind, habit.days.size)) == [(:weekday, 10), (:weekend, 6)]
}
