// Two meals on one day, over 45 minutes apart, are two meals. So are two walks or bedtimes.
import test_tabs { css }
import ./browsing { open_later, open_with, read }
import ./days { Minute, into_day }
import ./helpers { clock, dinners_and_snacks, journal_of, last_week, march, on_dates }
import ./journal { Care, Visit }
import ./pup { Pup, doing }
import ./routine { expected, meal_near, meals_at, routine_on, summary, two_working_weeks }
import ./week { Week }

// How far a usual time strays on each of its days, away from the other usual time.
type Spread = Int where 0 <= it <= 30
type Spreads = List<Spread> where 3 <= it.size <= 6

// Two usual times whose visits are at least `apart`. The later skips its first few days, but one
// day always has both.
data Twice {
  apart: Int where 46 <= it <= 120,
  earlier: Spreads,
  later: Spreads,
  skipped: Int where 0 <= it <= 2,
}

fn as_care(care: Care, meals: [Visit]) -> List<Visit> { meals.map(it => Visit { care, at: it.at }) }

test "a second helping is its own habit from 46 minutes on, whatever Saturday's meal" {
  (again, habits) = each(("18:45", 1), ("18:46", 2), ("19:00", 2))
  weekdays = on_dates(:meal, [1, 2, 3], "18:00") + on_dates(:meal, [1, 2, 3], again)
  expect expected(weekdays, 8) == [clock("18:00"), clock(again)][..habits]
  expect expected(weekdays + on_dates(:meal, [6], "17:00"), 8) == expected(weekdays, 8)
}

test "the first snack before dinner is a hunch of its own, and so is the second" {
  dinners = on_dates(:meal, two_working_weeks, "18:00")
  snacks = on_dates(:meal, [12, 15], "16:40")
  count = each(1, 2)
  learned = routine_on(15, dinners + snacks[..count])
  expect summary(learned.habits) == [(clock("18:00"), 10)]
  expect summary(learned.hunches) == [(clock("16:40"), count)]
}

test "one more snack leaves a settled dinner where it was, and likewise for walks and bedtimes" {
  care = each(Care.meal, Care.walk, Care.bedtime)
  learned = routine_on(1, dinners_and_snacks(care: care) + on_dates(care, [1], "16:40"))
  expect summary(learned.habits) == [(clock("16:40"), 8), (clock("18:00"), 10)]
}

test "a snack stays apart from dinner, though dinner is later on the days that have both" {
  dinners = on_dates(:meal, two_working_weeks[2..], "18:00") + on_dates(:meal, [1, 2], "18:15")
  expect summary(routine_on(15, dinners + on_dates(:meal, [1, 2, 15], "16:30")).habits)
    == [(clock("16:30"), 3), (clock("18:03"), 10)]
}

test "a meal between two usual times goes with those on its side of the widest gap" {
  (snack, early, learned) = each(("16:10", "17:40", "17:47"), ("16:30", "17:50", "17:53"))
  dinners = on_dates(:meal, [1], "18:00") + on_dates(:meal, [2, 3, 4, 5], "18:50")
  expect expected(dinners + meals_at([snack, early, early]), 5) == [clock(learned), clock("18:50")]
}

test "two usual times that share a day each teach just what they would alone" (
  care: Care,
  minute: Minute,
  twice: Twice,
) {
  // Midweek days are weekdays on both sides of 4 AM.
  dates = [2, 3, 4, 9, 10, 11]
  usual = each(minute, clock("23:30"), clock("03:30"))
  earlier = List.filled_by(twice.earlier.size, i => meal_near(usual, dates[i], -twice.earlier[i]))
  later = List.filled_by(
    twice.later.size,
    i => meal_near(usual, dates[(i + twice.skipped) % 6], twice.apart + twice.later[i]),
  )

  alone =
    routine_on(12, as_care(care, earlier)).habits + routine_on(12, as_care(care, later)).habits
  together = routine_on(12, as_care(care, earlier + later))
  expect alone.size == 2 and together.hunches.is_empty()
  expect together.habits == alone.sorted_by(habit => into_day(habit.minute))
}

test "a dinner still drifts if there's a breakfast, or a snack well before it" {
  other = on_dates(:meal, [1, 2, 3, 4, 5], each("07:00", "16:15"))
  dinners = meals_at(["18:00", "18:00", "18:00", "19:25", "19:25"])
  expect expected(other + dinners, 8)[1..] == [clock("18:34")]
}

test "until either of two meals has three days, they can make one habit between them" {
  meals = on_dates(:meal, [1, 2], "16:40") + on_dates(:meal, [2, 3], "18:00")
  expect summary(routine_on(3, meals).habits) == [(clock("17:15"), 3)]
  expect expected(meals + on_dates(:meal, [4], "18:00"), 4) == [clock("18:00")]
}

// The divider is at 4:05, and no minute before 4:40 is near a meal on each of the three days.
test "at about 4 AM, a habit may be past the divider that ends its cluster" {
  tuesday = on_dates(:meal, [2], "03:10") + on_dates(:meal, [2], "05:25")
  learned = routine_on(8, on_dates(:meal, [1, 3], "04:05") + tuesday)
  expect summary(learned.habits) == [(clock("04:40"), 3)] and learned.hunches.is_empty()
}

test "after a snack and a missed dinner, it goes on expecting both" {
  var visits = dinners_and_snacks() + on_dates(:meal, [1], "16:40")
  expect doing(visits, 2, "18:00") == :waiting
  for date in [2, 3, 4, 5, 8, 9, 10, 11, 12, 15, 16] {
    has_snack = [3, 5, 8, 10, 11, 12, 15].has(date)
    if has_snack { visits += on_dates(:meal, [date], "16:40") }

    // A snack is early enough to count for dinner too.
    expect doing(visits, date, "17:55") == if has_snack { :napping } else { :howling }
    visits += on_dates(:meal, [date], "18:00")
    for time in ["12:00", "16:40", "18:00"] {
      habits = Pup.at(journal_of(visits), Week(), march(date, time)).routine.habits
      expect habits.map(habit => habit.minute) == [clock("16:40"), clock("18:00")]
    }
  }
}

test "a snack leaves dinner on the clock" with test_tabs {
  tab = open_later(dinners_and_snacks(), march(1, "16:40"))
  tab.click("Feed")
  expect read(tab, ".routine li")
    == ["Dinner 4:40 PM seen on 8 days", "Dinner 6:00 PM seen on 10 days"]
}

test "two dinners are one habit once no day has both, and Undo parts them again" with test_tabs {
  tab = open_with(on_dates(:meal, [-6, -5, -4], "18:00") + last_week(:meal, "19:25"))
  both: List<Text> = ["Dinner 6:00 PM seen on 3 days", "Dinner 7:25 PM seen on 3 days"]
  expect read(tab, ".routine li") == both
  tab.click(css(".diary summary"))
  tab.click("Remove Dinner, Feb 24, 2027, 7:25 PM")
  expect read(tab, ".routine li") == ["Dinner 6:34 PM seen on 3 days"]
  tab.click("Undo")
  expect read(tab, ".routine li") == both
}
