import ./days { DayKind, gap }
import ./helpers { clock }

// Whether, by the end of the month, the pup expects meals at about these times and no others.
fn learns_meals(lifestyle: Lifestyle, seed: Int, kind: DayKind, times: [Str]) -> Bool {
  var month = Month(lifestyle, seed)
  month.wind(last_minute)
  meals = month.pup().routine.habits.filter(habit => habit.care == :meal and habit.kind == kind)
  meals.size == times.size
    and times.all(time => meals.any(meal => gap(meal.minute, clock(time)) <= 18))
}

test "a month teaches the pup each pretend person's meals" (seed: u16) {
  expect learns_meals(:office, seed, :weekday, ["07:15", "18:00"])
  expect learns_meals(:office, seed, :weekend, ["09:45", "19:30"])
  expect learns_meals(:night_owl, seed, :weekday, ["12:30", "00:00"])
  expect learns_meals(:new_job, seed, :weekday, ["08:15", "21:00"])
  expect learns_meals(:midweek_off, seed, :weekday, ["07:15", "18:00"])
  expect learns_meals(:midweek_off, seed, :weekend, ["09:45", "19:30"])
  expect learns_meals(:by_hand, seed, :weekday, [])
}

test "the clock stops at both ends of the month" {
  var month = Month(:office, 1)
  month.wind(-5)
  expect month.day_number() == 1 and month.pup().visits.is_empty()
  month.wind(99 * day_length)
  expect month.day_number() == 30 and month.is_over() and month.pup().visits.size == 120
}

test "playing a week shows everything that the pup does" {
  var month = Month(:office, 1), seen = Set<Activity>()
  while month.day_number() <= 7 {
    seen.add(month.pup().activity)
    month.step()
  }

  expect seen.size == Activity.all.size
}
