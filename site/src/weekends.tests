// Weekdays and weekends are learned apart, even where they meet at 4 AM.
import ./days { DayKind, day_of, hour }
import ./helpers { AnyWeek, clock, day_in_march, march, on_dates }
import ./journal { Visit }
import ./pup { doing }
import ./routine { Wobble, expected, learn, meal_near, routine_on, summary, two_working_weeks }
import ./week { Week }

// A meal within an hour of 4 AM, on any date of three weeks.
data DawnMeal { date: Int where 1 <= it <= 21, offset: Int where -60 <= it <= 60 }
type DawnMeals = List<DawnMeal> where it.size <= 12

test "weekdays and weekends are learned apart" {
  expect routine_on(7, on_dates(:meal, [4, 5, 6, 7], "18:00")).habits.is_empty()

  visits = on_dates(:meal, two_working_weeks, "08:00") + on_dates(:meal, [6, 7, 13], "08:30")
  expect expected(visits, 13) == [clock("08:00")]
  expect expected(visits, 13, kind: :weekend) == [clock("08:30")]
}

test "a late Sunday night or an early Saturday isn't borrowed to make a third weekday" {
  expect routine_on(8, on_dates(:bedtime, [1, 2, 3], "03:50")).habits.is_empty()
  expect routine_on(8, on_dates(:meal, [4, 5, 6], "04:10")).habits.is_empty()
}

test "one early Wednesday doesn't turn three Monday breakfasts into a weekend habit" {
  usual = on_dates(:meal, [1, 2, 3, 4, 5, 8, 9, 11, 12, 15, 16, 17, 18, 19], "04:30")
  learned = routine_on(20, usual + on_dates(:meal, [10], "03:55"))
  expect summary(learned.habits) == [(clock("04:30"), 10)]
  expect learned.habits[0].kind == :weekday and learned.hunches.is_empty()
}

test "one late Wednesday doesn't turn three Friday nights into a weekend habit" {
  visits = on_dates(:bedtime, [6, 13, 20], "03:40") + on_dates(:bedtime, [10], "04:05")
  expect expected(visits, 21) == [clock("03:46")]
  expect expected(visits, 21, kind: :weekend).is_empty()
}

test "3:55 AM on a Monday counts toward Sunday night, and not toward Monday's breakfast" {
  early = Visit { care: :meal, at: march(8, "03:55") }
  learned = routine_on(8, on_dates(:meal, [4, 5, 8], "04:10") + [early])
  expect summary(learned.habits) == [(clock("04:10"), 3)]
  expect learned.pattern_of(early, Week())?.kind == :weekend
}

test "what it learns of one kind of day doesn't depend on the other kind's visits" (
  weekly: Wobble,
  others: DawnMeals,
) {
  // The kind of day changes at 4 AM on Mondays and Saturdays.
  visits = each([1, 8, 15], [6, 13, 20]).map(date => meal_near(4 * hour, date, weekly))
    + others.map(meal => meal_near(4 * hour, meal.date, meal.offset))
  together = routine_on(22, visits)
  for kind in DayKind.all {
    alone = routine_on(22, visits.filter(visit => Week().kind_of(day_of(visit.at)) == kind))
    expect together.habits.filter(habit => habit.kind == kind) == alone.habits
    expect together.hunches.filter(hunch => hunch.kind == kind) == alone.hunches
  }
}

test "that holds for any week, whose kind may change at any 4 AM" (
  any_week: AnyWeek,
  meals: DawnMeals,
) {
  (week, today) = (any_week.week(), day_in_march(22))
  visits = meals.map(meal => meal_near(4 * hour, meal.date, meal.offset))
  together = learn(visits, week, today)
  for kind in DayKind.all {
    alone = learn(visits.filter(visit => week.kind_of(day_of(visit.at)) == kind), week, today)
    expect together.habits.filter(habit => habit.kind == kind) == alone.habits
    expect together.hunches.filter(hunch => hunch.kind == kind) == alone.hunches
  }
}

test "early breakfasts on weekdays don't have it howling on Sunday" {
  usual = on_dates(:meal, [1, 2, 3, 4, 5, 8, 9, 11, 12, 15, 16, 17, 18, 19], "04:30")
  expect doing(usual + on_dates(:meal, [10], "03:55"), 21, "03:55") == :playing
}
