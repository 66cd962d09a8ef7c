// Three days near one time make a habit, and where that habit falls.
import ./helpers { clock, march, on_dates }

pub type Wobble = Int where -45 <= it <= 45
type Wobbles = List<Wobble> where 3 <= it.size <= 6

// A meal on any day of the first two weeks, and up to two hours from the usual time.
data Stray { date: Int where 1 <= it <= 14, offset: Int where -120 <= it <= 120 }
type Strays = List<Stray> where it.size <= 4

// One day's meal, and the second helping that may follow it so many minutes later.
data Sitting { offset: Wobble, more_after: Pause? }
type Pause = Int where 1 <= it <= 90
type Sittings = List<Sitting> where 3 <= it.size <= 14

pub const two_working_weeks: List<Int> = [1, 2, 3, 4, 5, 8, 9, 10, 11, 12]

pub fn routine_on(date: Int, visits: [Visit]) -> Routine {
  learn(visits, Week(), day_of(march(date, "12:00")))
}

// The times that the pup expects on a date in March, for one kind of day.
pub fn expected(visits: [Visit], date: Int, kind: DayKind = :weekday) -> List<Minute> {
  routine_on(date, visits).habits.filter(habit => habit.kind == kind).map(habit => habit.minute)
}

// The time of each habit or hunch, and how many days it was seen on.
pub fn summary(patterns: [Habit]) -> List<(Minute, Int)> {
  patterns.map(it => (it.minute, Int(it.days.size)))
}

// One meal a day, from Monday the first.
pub fn meals_at(times: [Str]) -> List<Visit> {
  List.filled_by(times.size, i => Visit { care: :meal, at: march(i + 1, times[i]) })
}

pub fn meal_near(minute: Minute, date: Int, offset: Int) -> Visit {
  Visit { care: :meal, at: time_on(day_of(march(date, "12:00")), minute) + offset }
}

test "two days make a hunch, and the third makes a habit" {
  twice = on_dates(:meal, [1], "17:50") + on_dates(:meal, [2], "18:20")
  expect expected(twice, 3).is_empty()
  expect routine_on(3, twice).hunches.map(it => (it.minute, it.days.size)) == [(clock("18:05"), 2)]

  thrice = twice + on_dates(:meal, [3], "17:50")
  expect expected(thrice, 3) == [clock("18:00")]
  expect routine_on(3, thrice).hunches.is_empty()
}

test "three days teach a habit at any time of day" (minute: Minute, wobbles: (u8, u8, u8)) {
  offsets = [Int(wobbles.0) % 61 - 30, Int(wobbles.1) % 61 - 30, Int(wobbles.2) % 61 - 30]
  tuesday = time_on(day_of(march(2, "12:00")), minute)
  visits = List.filled_by(3, i => Visit { care: :meal, at: tuesday + i * 1440 + offsets[i] })
  learned = expected(visits, 6)
  expect learned.size == 1 and gap(learned[0], minute_of(minute + offsets.sum() / 3)) <= 1
}

test "any three days near one time make a habit, whatever other meals there are" (
  minute: Minute,
  wobbles: (Wobble, Wobble, Wobble),
  strays: Strays,
) {
  (kind, dates) = each((DayKind.weekday, [1, 3, 5]), (DayKind.weekend, [6, 7, 13]))
  offsets = [wobbles.0, wobbles.1, wobbles.2]
  usual = List.filled_by(3, i => meal_near(minute, dates[i], offsets[i]))

  // At about 4 AM, a wobble can put a visit on the other kind of day.
  if usual.any(visit => Week().kind_of(day_of(visit.at)) != kind) { return }

  // A habit on the far side of the clock is no excuse for missing this one.
  far_side = dates.map(date => meal_near(minute_of(minute + 12 * hour), date, 0))
  visits = usual + far_side + strays.map(stray => meal_near(minute, stray.date, stray.offset))
  nearby = expected(visits, 15, kind: kind).count(learned => gap(learned, minute) <= 2 * hour)

  // Each habit takes three visits of its own.
  expect 1 <= nearby <= 1 + strays.size / 3
}

test "a habit is at the nearest minute to the average that has three days near it" (
  minute: Minute,
  wobbles: Wobbles,
) {
  // Midweek days are weekdays on both sides of 4 AM.
  dates = [2, 3, 4, 9, 10, 11]
  visits = List.filled_by(wobbles.size, i => meal_near(minute, dates[i], wobbles[i]))
  average = (2 * wobbles.sum() + wobbles.size).floor_div(2 * wobbles.size)
  var choices = List<(Int, Int)>()
  for offset in -90..=90 {
    seen = wobbles.count(wobble => (wobble - offset).abs() <= 45)
    if seen >= 3 { choices.push((offset, seen)) }
  }

  (best, days_seen) = choices.min_by(((offset, _)) => ((offset - average).abs(), offset))
    else panic("they're all near the time that they wobble round")
  learned = routine_on(12, visits)
  expect summary(learned.habits) == [(minute_of(minute + best), days_seen)]
  expect learned.hunches.is_empty()
}

test "if the average is too far from one of three days, the habit is at the nearest time that isn't" {
  learned = routine_on(3, meals_at(["17:30", "17:30", "18:40"]))
  expect summary(learned.habits) == [(clock("17:55"), 3)] and learned.hunches.is_empty()
}

test "a fourth dinner doesn't undo the habit that three made" {
  visits = meals_at(["17:33", "18:55", "18:27", "17:04"])
  expect summary(routine_on(4, visits[..3]).habits) == [(clock("18:18"), 3)]
  expect summary(routine_on(5, visits).habits) == [(clock("17:42"), 3)]
}

test "weekend walks 90 minutes apart make a habit at the one time that's near them all" {
  visits = on_dates(:walk, [6], "09:15") + on_dates(:walk, [7, 13], "10:45")
  expect expected(visits, 13, kind: :weekend) == [clock("10:00")]
  expect expected(visits, 13).is_empty()
}

test "dinners 91 minutes apart are only hunches" {
  learned = routine_on(3, meals_at(["17:15", "17:15", "18:46"]))
  expect learned.habits.is_empty()
  expect summary(learned.hunches) == [(clock("17:15"), 2), (clock("18:46"), 1)]
}

test "a settled habit stays at its average, though a late day isn't near that" {
  visits = on_dates(:meal, two_working_weeks, "18:00") + on_dates(:meal, [15], "19:30")
  expect summary(routine_on(16, visits).habits) == [(clock("18:09"), 9)]
}

test "many meals on two days, or other care on a third, teach nothing" {
  meals = on_dates(:meal, [1, 2], "18:00") + on_dates(:meal, [1, 2], "18:10")
  expect expected(meals + on_dates(:walk, [3], "18:00"), 3).is_empty()
}

test "near means within 45 minutes" {
  visits = on_dates(:meal, [1], "17:15") + on_dates(:meal, [2], "18:00")
  expect expected(visits + on_dates(:meal, [3], "18:45"), 3) == [clock("18:00")]
  expect expected(visits + on_dates(:meal, [3], "18:46"), 3).is_empty()
}

test "a second helping that's more punctual than the first doesn't make a second habit" {
  visits = meals_at(["17:45", "17:50", "17:48"]) + on_dates(:meal, [1, 2, 3], "18:00")
  expect expected(visits, 4) == [clock("18:00")]
}

test "nothing else that it learns of a care is within 45 minutes of a habit" (
  minute: Minute,
  sittings: Sittings,
) {
  usual = each(minute, clock("00:00"), clock("04:00"))
  var visits = List<Visit>()
  for i, sitting in sittings {
    visits.push(meal_near(usual, i + 1, sitting.offset))
    if sitting.more_after is some(pause) {
      visits.push(meal_near(usual, i + 1, sitting.offset + pause))
    }
  }

  learned = routine_on(15, visits)
  for habit in learned.habits {
    nearby = (learned.habits + learned.hunches).filter(
      it => it.kind == habit.kind and gap(it.minute, habit.minute) <= 45
    )
    expect nearby == [habit]
  }
}

test "a stray meal at a cluster's edge can't borrow the cluster's days" {
  usual = on_dates(:meal, [1, 2, 3], "07:20") + on_dates(:meal, [4, 5, 8], "08:30")
  expect expected(usual + on_dates(:meal, [9], "06:50"), 9) == [clock("07:55")]
}

test "a cluster can't move to where another habit's visits give it three days" {
  late = on_dates(:meal, [2, 3], "02:10") + on_dates(:meal, [4, 5, 6], "03:00")
  early = on_dates(:meal, [4], "03:50") + on_dates(:meal, [5, 6], "05:10")
  expect expected(late + early, 8) == [clock("02:40")]
}

test "a habit can't leave its cluster, and take the visits that another needs with it" {
  late = on_dates(:meal, [5], "02:20") + on_dates(:meal, [6, 13], "03:50")
  early = on_dates(:meal, [5, 8], "05:15") + on_dates(:meal, [9], "06:45")
  expect expected(late + early, 15) == [clock("06:00"), clock("03:05")]
}

test "meals within 45 minutes of a habit don't help to start another, but earlier ones do" {
  dinners = on_dates(:meal, [1, 2, 3, 4, 5], "18:00")
  (snack, early) = each(("16:10", "17:40"), ("16:30", "17:50"), ("16:14", "17:15"))
  expect expected(dinners + meals_at([snack, early, early]), 5) == [clock("18:00")]
  expect expected(dinners + meals_at(["16:14", "17:14", "17:14"]), 5)
    == [clock("16:54"), clock("18:00")]
}
