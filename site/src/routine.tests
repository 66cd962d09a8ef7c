import ./helpers { AnyWeek, clock, day_in_march, dinners_and_snacks, march, on_dates }

type Wobble = Int where -45 <= it <= 45
type Wobbles = List<Wobble> where 3 <= it.size <= 6

// A meal on any day of the first two weeks, and up to two hours from the usual time.
data Stray { date: Int where 1 <= it <= 14, offset: Int where -120 <= it <= 120 }
type Strays = List<Stray> where it.size <= 4

// A meal within an hour of 4 AM, on any date of three weeks.
data DawnMeal { date: Int where 1 <= it <= 21, offset: Int where -60 <= it <= 60 }
type DawnMeals = List<DawnMeal> where it.size <= 12

// Meals on a few weekdays running, up to three hours from the usual time. The offset is in tens of
// minutes, so that clusters often tie.
data Streak {
  from: Int where 1 <= it <= 3,
  days: Int where 1 <= it <= 3,
  tens: Int where -18 <= it <= 18,
}

type Streaks = List<Streak> where it.size <= 6

// One day's meal, and the second helping that may follow it so many minutes later.
data Sitting { offset: Wobble, more_after: Pause? }
type Pause = Int where 1 <= it <= 90
type Sittings = List<Sitting> where 3 <= it.size <= 14

// How far a usual time strays on each of its days, away from the other usual time.
type Spread = Int where 0 <= it <= 30
type Spreads = List<Spread> where 3 <= it.size <= 6

// Two usual times whose visits are at least `apart`. The later skips its first few days, but one
// day always has both.
data Twice {
  apart: Int where 46 <= it <= 120,
  earlier: Spreads,
  later: Spreads,
  skipped: Int where 0 <= it <= 2,
}

const two_working_weeks: List<Int> = [1, 2, 3, 4, 5, 8, 9, 10, 11, 12]

fn routine_on(date: Int, visits: [Visit]) -> Routine {
  learn(visits, Week(), day_of(march(date, "12:00")))
}

// The times that the pup expects on a date in March, for one kind of day.
fn expected(visits: [Visit], date: Int, kind: DayKind = :weekday) -> List<Minute> {
  routine_on(date, visits).habits.filter(habit => habit.kind == kind).map(habit => habit.minute)
}

// The time of each habit or hunch, and how many days it was seen on.
fn summary(patterns: [Habit]) -> List<(Minute, Int)> {
  patterns.map(it => (it.minute, Int(it.days.size)))
}

// One meal a day, from Monday the first.
fn meals_at(times: [Str]) -> List<Visit> {
  List.filled_by(times.size, i => Visit { care: :meal, at: march(i + 1, times[i]) })
}

fn meal_near(minute: Minute, date: Int, offset: Int) -> Visit {
  Visit { care: :meal, at: time_on(day_of(march(date, "12:00")), minute) + offset }
}

fn as_care(care: Care, meals: [Visit]) -> List<Visit> { meals.map(it => Visit { care, at: it.at }) }

test "two days make a hunch, and the third makes a habit" {
  twice = on_dates(:meal, [1], "17:50") + on_dates(:meal, [2], "18:20")
  expect expected(twice, 3).is_empty()
  expect routine_on(3, twice).hunches.map(it => (it.minute, it.days.size)) == [(clock("18:05"), 2)]

  thrice = twice + on_dates(:meal, [3], "17:50")
  expect expected(thrice, 3) == [clock("18:00")]
  expect routine_on(3, thrice).hunches.is_empty()
}

test "three days teach a habit at any time of day" (minute: Minute, wobbles: (u8, u8, u8)) {
  offsets = [Int(wobbles.0) % 61 - 30, Int(wobbles.1) % 61 - 30, Int(wobbles.2) % 61 - 30]
  tuesday = time_on(day_of(march(2, "12:00")), minute)
  visits = List.filled_by(3, i => Visit { care: :meal, at: tuesday + i * 1440 + offsets[i] })
  learned = expected(visits, 6)
  expect learned.size == 1 and gap(learned[0], minute_of(minute + offsets.sum() / 3)) <= 1
}

test "any three days near one time make a habit, whatever other meals there are" (
  minute: Minute,
  wobbles: (Wobble, Wobble, Wobble),
  strays: Strays,
) {
  (kind, dates) = each((DayKind.weekday, [1, 3, 5]), (DayKind.weekend, [6, 7, 13]))
  offsets = [wobbles.0, wobbles.1, wobbles.2]
  usual = List.filled_by(3, i => meal_near(minute, dates[i], offsets[i]))

  // At about 4 AM, a wobble can put a visit on the other kind of day.
  if usual.any(visit => Week().kind_of(day_of(visit.at)) != kind) { return }

  // A habit on the far side of the clock is no excuse for missing this one.
  far_side = dates.map(date => meal_near(minute_of(minute + 12 * hour), date, 0))
  visits = usual + far_side + strays.map(stray => meal_near(minute, stray.date, stray.offset))
  nearby = expected(visits, 15, kind: kind).count(learned => gap(learned, minute) <= 2 * hour)

  // Each habit takes three visits of its own.
  expect 1 <= nearby <= 1 + strays.size / 3
}

test "a habit is at the nearest minute to the average that has three days near it" (
  minute: Minute,
  wobbles: Wobbles,
) {
  // Midweek days are weekdays on both sides of 4 AM.
  dates = [2, 3, 4, 9, 10, 11]
  visits = List.filled_by(wobbles.size, i => meal_near(minute, dates[i], wobbles[i]))
  average = (2 * wobbles.sum() + wobbles.size).floor_div(2 * wobbles.size)
  var choices = List<(Int, Int)>()
  for offset in -90..=90 {
    seen = wobbles.count(wobble => (wobble - offset).abs() <= 45)
    if seen >= 3 { choices.push((offset, seen)) }
  }

  (best, days_seen) = choices.min_by(((offset, _)) => ((offset - average).abs(), offset))
    else panic("they're all near the time that they wobble round")
  learned = routine_on(12, visits)
  expect summary(learned.habits) == [(minute_of(minute + best), days_seen)]
  expect learned.hunches.is_empty()
}

test "if the average is too far from one of three days, the habit is at the nearest time that isn't" {
  learned = routine_on(3, meals_at(["17:30", "17:30", "18:40"]))
  expect summary(learned.habits) == [(clock("17:55"), 3)] and learned.hunches.is_empty()
}

test "a fourth dinner doesn't undo the habit that three made" {
  visits = meals_at(["17:33", "18:55", "18:27", "17:04"])
  expect summary(routine_on(4, visits[..3]).habits) == [(clock("18:18"), 3)]
  expect summary(routine_on(5, visits).habits) == [(clock("17:42"), 3)]
}

test "uneven bedtimes on both sides of midnight make a habit" {
  visits = on_dates(:bedtime, [1, 2], "23:20") + on_dates(:bedtime, [4], "00:40")
  expect summary(routine_on(4, visits).habits) == [(clock("23:55"), 3)]
}

test "weekend walks 90 minutes apart make a habit at the one time that's near them all" {
  visits = on_dates(:walk, [6], "09:15") + on_dates(:walk, [7, 13], "10:45")
  expect expected(visits, 13, kind: :weekend) == [clock("10:00")]
  expect expected(visits, 13).is_empty()
}

test "dinners 91 minutes apart are only hunches" {
  learned = routine_on(3, meals_at(["17:15", "17:15", "18:46"]))
  expect learned.habits.is_empty()
  expect summary(learned.hunches) == [(clock("17:15"), 2), (clock("18:46"), 1)]
}

test "a settled habit stays at its average, though a late day isn't near that" {
  visits = on_dates(:meal, two_working_weeks, "18:00") + on_dates(:meal, [15], "19:30")
  expect summary(routine_on(16, visits).habits) == [(clock("18:09"), 9)]
}

test "many meals on two days, or other care on a third, teach nothing" {
  meals = on_dates(:meal, [1, 2], "18:00") + on_dates(:meal, [1, 2], "18:10")
  expect expected(meals + on_dates(:walk, [3], "18:00"), 3).is_empty()
}

test "near means within 45 minutes" {
  visits = on_dates(:meal, [1], "17:15") + on_dates(:meal, [2], "18:00")
  expect expected(visits + on_dates(:meal, [3], "18:45"), 3) == [clock("18:00")]
  expect expected(visits + on_dates(:meal, [3], "18:46"), 3).is_empty()
}

test "visits on both sides of midnight make one habit, even from Friday into Saturday" {
  visits = on_dates(:meal, [3, 4], "23:55") + on_dates(:meal, [6], "00:10")
  expect expected(visits, 6) == [clock("00:00")]
}

test "a second helping just after midnight doesn't make a second habit" {
  visits = on_dates(:meal, [1, 2, 3], "23:55") + on_dates(:meal, [2, 3, 4], "00:05")
  expect expected(visits, 5) == [clock("23:55")]
}

test "a second helping that's more punctual than the first doesn't make a second habit" {
  visits = meals_at(["17:45", "17:50", "17:48"]) + on_dates(:meal, [1, 2, 3], "18:00")
  expect expected(visits, 4) == [clock("18:00")]
}

test "nothing else that it learns of a care is within 45 minutes of a habit" (
  minute: Minute,
  sittings: Sittings,
) {
  usual = each(minute, clock("00:00"), clock("04:00"))
  var visits = List<Visit>()
  for i, sitting in sittings {
    visits.push(meal_near(usual, i + 1, sitting.offset))
    if sitting.more_after is some(pause) {
      visits.push(meal_near(usual, i + 1, sitting.offset + pause))
    }
  }

  learned = routine_on(15, visits)
  for habit in learned.habits {
    nearby = (learned.habits + learned.hunches).filter(
      it => it.kind == habit.kind and gap(it.minute, habit.minute) <= 45
    )
    expect nearby == [habit]
  }
}

// What these meals teach, with each time counted from the one that they're round.
fn learned_round(usual: Minute, streaks: [Streak]) -> List<Habit> {
  visits = streaks.flat_map(
    streak => List.filled_by(streak.days, i => meal_near(usual, streak.from + i, 10 * streak.tens))
  )
  learned = routine_on(8, visits)
  (learned.habits + learned.hunches).map(it => Habit { ..it, minute: minute_of(it.minute - usual) })
}

test "meals round midnight teach just what the same meals round noon do" (streaks: Streaks) {
  expect learned_round(clock("00:00"), streaks) == learned_round(clock("12:00"), streaks)
}

test "visits on both sides of four in the morning make one habit too" {
  expect expected(on_dates(:meal, [3, 4], "04:04") + on_dates(:meal, [5], "03:52"), 6)
    == [clock("04:00")]
}

test "a habit stays just before 4 AM, if its average would put Friday night on Saturday" {
  visits = on_dates(:meal, [2, 6], "03:58") + on_dates(:meal, [4], "04:03")
  expect expected(visits, 8) == [clock("03:59")]
}

test "a breakfast before 4 AM doesn't stop Monday's or Saturday's from counting" {
  weekdays = on_dates(:meal, [1, 2], "05:00") + on_dates(:meal, [4], "03:55")
  expect expected(weekdays, 4) == [clock("04:38")]

  weekends = on_dates(:meal, [6, 13], "05:00") + on_dates(:meal, [7], "03:55")
  expect expected(weekends, 13, kind: :weekend) == [clock("04:38")]
}

test "a breakfast before 4 AM doesn't stop the oldest remembered day's from counting" {
  visits = on_dates(:meal, [2, 3], "05:00") + on_dates(:meal, [4], "03:55")
  expect expected(visits, 37) == [clock("04:38")]
  expect expected(visits, 38).is_empty()
}

test "a hunch that runs into Saturday doesn't use up the Friday that a habit needs" {
  early = on_dates(:meal, [4], "03:50") + on_dates(:meal, [5, 6], "05:10")
  expect expected(early + on_dates(:meal, [1, 2], "06:40"), 8) == [clock("05:55")]
}

test "a late Sunday night or an early Saturday isn't borrowed to make a third weekday" {
  expect routine_on(8, on_dates(:bedtime, [1, 2, 3], "03:50")).habits.is_empty()
  expect routine_on(8, on_dates(:meal, [4, 5, 6], "04:10")).habits.is_empty()
}

test "two nights aren't three days, though they touch three dates" {
  visits = on_dates(:meal, [1, 2], "23:55") + on_dates(:meal, [2, 3], "00:05")
  expect expected(visits, 3).is_empty()
}

test "weekdays and weekends are learned apart" {
  expect routine_on(7, on_dates(:meal, [4, 5, 6, 7], "18:00")).habits.is_empty()

  visits = on_dates(:meal, two_working_weeks, "08:00") + on_dates(:meal, [6, 7, 13], "08:30")
  expect expected(visits, 13) == [clock("08:00")]
  expect expected(visits, 13, kind: :weekend) == [clock("08:30")]
}

test "one early Wednesday doesn't turn three Monday breakfasts into a weekend habit" {
  usual = on_dates(:meal, [1, 2, 3, 4, 5, 8, 9, 11, 12, 15, 16, 17, 18, 19], "04:30")
  learned = routine_on(20, usual + on_dates(:meal, [10], "03:55"))
  expect summary(learned.habits) == [(clock("04:30"), 10)]
  expect learned.habits[0].kind == :weekday and learned.hunches.is_empty()
}

test "one late Wednesday doesn't turn three Friday nights into a weekend habit" {
  visits = on_dates(:bedtime, [6, 13, 20], "03:40") + on_dates(:bedtime, [10], "04:05")
  expect expected(visits, 21) == [clock("03:46")]
  expect expected(visits, 21, kind: :weekend).is_empty()
}

test "3:55 AM on a Monday counts toward Sunday night, and not toward Monday's breakfast" {
  early = Visit { care: :meal, at: march(8, "03:55") }
  learned = routine_on(8, on_dates(:meal, [4, 5, 8], "04:10") + [early])
  expect summary(learned.habits) == [(clock("04:10"), 3)]
  expect learned.pattern_of(early, Week())?.kind == :weekend
}

test "a second helping is its own habit from 46 minutes on, whatever Saturday's meal" {
  (again, habits) = each(("18:45", 1), ("18:46", 2), ("19:00", 2))
  weekdays = on_dates(:meal, [1, 2, 3], "18:00") + on_dates(:meal, [1, 2, 3], again)
  expect expected(weekdays, 8) == [clock("18:00"), clock(again)][..habits]
  expect expected(weekdays + on_dates(:meal, [6], "17:00"), 8) == expected(weekdays, 8)
}

test "what it learns of one kind of day doesn't depend on the other kind's visits" (
  weekly: Wobble,
  others: DawnMeals,
) {
  // The kind of day changes at 4 AM on Mondays and Saturdays.
  visits = each([1, 8, 15], [6, 13, 20]).map(date => meal_near(4 * hour, date, weekly))
    + others.map(meal => meal_near(4 * hour, meal.date, meal.offset))
  together = routine_on(22, visits)
  for kind in DayKind.all {
    alone = routine_on(22, visits.filter(visit => Week().kind_of(day_of(visit.at)) == kind))
    expect together.habits.filter(habit => habit.kind == kind) == alone.habits
    expect together.hunches.filter(hunch => hunch.kind == kind) == alone.hunches
  }
}

test "that holds for any week, whose kind may change at any 4 AM" (
  any_week: AnyWeek,
  meals: DawnMeals,
) {
  (week, today) = (any_week.week(), day_in_march(22))
  visits = meals.map(meal => meal_near(4 * hour, meal.date, meal.offset))
  together = learn(visits, week, today)
  for kind in DayKind.all {
    alone = learn(visits.filter(visit => week.kind_of(day_of(visit.at)) == kind), week, today)
    expect together.habits.filter(habit => habit.kind == kind) == alone.habits
    expect together.hunches.filter(hunch => hunch.kind == kind) == alone.hunches
  }
}

test "when dinner moves by an hour, the pup follows by six minutes a day" {
  var visits = on_dates(:meal, two_working_weeks, "18:00")
  for i, date in two_working_weeks {
    visits += on_dates(:meal, [date + 14], "19:00")
    expect expected(visits, date + 15) == [clock("18:06") + 6 * i]
  }
}

test "when dinner moves by hours, the new time takes three days and the old one fades in eight" {
  var visits = on_dates(:meal, two_working_weeks, "18:00")
  for i, date in two_working_weeks {
    visits += on_dates(:meal, [date + 14], "21:00")
    expect expected(visits, date + 15).has(clock("21:00")) == (i + 1 >= 3)
    expect expected(visits, date + 15).has(clock("18:00")) == (i + 1 < 8)
  }
}

test "one odd meal moves a settled habit by under ten minutes" (odd: Minute) {
  extra = Visit { care: :meal, at: march(15, "04:00") + odd }
  learned = expected(on_dates(:meal, two_working_weeks, "18:00") + [extra], 16)
  expect learned.size == 1 and gap(learned[0], clock("18:00")) < 10
}

test "a stray meal at a cluster's edge can't borrow the cluster's days" {
  usual = on_dates(:meal, [1, 2, 3], "07:20") + on_dates(:meal, [4, 5, 8], "08:30")
  expect expected(usual + on_dates(:meal, [9], "06:50"), 9) == [clock("07:55")]
}

test "a cluster can't move to where another habit's visits give it three days" {
  late = on_dates(:meal, [2, 3], "02:10") + on_dates(:meal, [4, 5, 6], "03:00")
  early = on_dates(:meal, [4], "03:50") + on_dates(:meal, [5, 6], "05:10")
  expect expected(late + early, 8) == [clock("02:40")]
}

test "a habit can't leave its cluster, and take the visits that another needs with it" {
  late = on_dates(:meal, [5], "02:20") + on_dates(:meal, [6, 13], "03:50")
  early = on_dates(:meal, [5, 8], "05:15") + on_dates(:meal, [9], "06:45")
  expect expected(late + early, 15) == [clock("06:00"), clock("03:05")]
}

test "a meal between two usual times goes with those on its side of the widest gap" {
  (snack, early, learned) = each(("16:10", "17:40", "17:47"), ("16:30", "17:50", "17:53"))
  dinners = on_dates(:meal, [1], "18:00") + on_dates(:meal, [2, 3, 4, 5], "18:50")
  expect expected(dinners + meals_at([snack, early, early]), 5) == [clock(learned), clock("18:50")]
}

test "meals within 45 minutes of a habit don't help to start another, but earlier ones do" {
  dinners = on_dates(:meal, [1, 2, 3, 4, 5], "18:00")
  (snack, early) = each(("16:10", "17:40"), ("16:30", "17:50"), ("16:14", "17:15"))
  expect expected(dinners + meals_at([snack, early, early]), 5) == [clock("18:00")]
  expect expected(dinners + meals_at(["16:14", "17:14", "17:14"]), 5)
    == [clock("16:54"), clock("18:00")]
}

test "a habit outlasts a holiday, but not five weeks" {
  visits = on_dates(:meal, [1, 2, 3], "18:00")
  expect expected(visits, 36) == [clock("18:00")]
  expect expected(visits, 37).is_empty()
}

test "besides today, it remembers ten weekdays and six weekend days" {
  habits = routine_on(29, on_dates(:meal, List.filled_by(28, i => i + 1), "18:00")).habits
  expect habits.map(habit => (habit.kind, habit.days.size)) == [(:weekday, 10), (:weekend, 6)]
}

test "one more snack leaves a settled dinner where it was, and likewise for walks and bedtimes" {
  care = each(Care.meal, Care.walk, Care.bedtime)
  learned = routine_on(1, dinners_and_snacks(care: care) + on_dates(care, [1], "16:40"))
  expect summary(learned.habits) == [(clock("16:40"), 8), (clock("18:00"), 10)]
}

test "two usual times that share a day each teach just what they would alone" (
  care: Care,
  minute: Minute,
  twice: Twice,
) {
  // Midweek days are weekdays on both sides of 4 AM.
  dates = [2, 3, 4, 9, 10, 11]
  usual = each(minute, clock("23:30"), clock("03:30"))
  earlier = List.filled_by(twice.earlier.size, i => meal_near(usual, dates[i], -twice.earlier[i]))
  later = List.filled_by(
    twice.later.size,
    i => meal_near(usual, dates[(i + twice.skipped) % 6], twice.apart + twice.later[i]),
  )

  alone =
    routine_on(12, as_care(care, earlier)).habits + routine_on(12, as_care(care, later)).habits
  together = routine_on(12, as_care(care, earlier + later))
  expect alone.size == 2 and together.hunches.is_empty()
  expect together.habits == alone.sorted_by(habit => into_day(habit.minute))
}

test "a dinner that has moved by 85 minutes is still one habit" {
  visits = on_dates(:meal, [-6, -5, -4], "18:00") + on_dates(:meal, [-3, -2], "19:25")
  expect expected(visits, 1) == [clock("18:34")]
}

test "the first snack before dinner is a hunch of its own, and so is the second" {
  dinners = on_dates(:meal, two_working_weeks, "18:00")
  snacks = on_dates(:meal, [12, 15], "16:40")
  count = each(1, 2)
  learned = routine_on(15, dinners + snacks[..count])
  expect summary(learned.habits) == [(clock("18:00"), 10)]
  expect summary(learned.hunches) == [(clock("16:40"), count)]
}

test "a snack stays apart from dinner, though dinner is later on the days that have both" {
  dinners = on_dates(:meal, two_working_weeks[2..], "18:00") + on_dates(:meal, [1, 2], "18:15")
  expect summary(routine_on(15, dinners + on_dates(:meal, [1, 2, 15], "16:30")).habits)
    == [(clock("16:30"), 3), (clock("18:03"), 10)]
}

test "a dinner still drifts if there's a breakfast, or a snack well before it" {
  other = on_dates(:meal, [1, 2, 3, 4, 5], each("07:00", "16:15"))
  dinners = meals_at(["18:00", "18:00", "18:00", "19:25", "19:25"])
  expect expected(other + dinners, 8)[1..] == [clock("18:34")]
}

// The divider is at 4:05, and no minute before 4:40 is near a meal on each of the three days.
test "at about 4 AM, a habit may be past the divider that ends its cluster" {
  tuesday = on_dates(:meal, [2], "03:10") + on_dates(:meal, [2], "05:25")
  learned = routine_on(8, on_dates(:meal, [1, 3], "04:05") + tuesday)
  expect summary(learned.habits) == [(clock("04:40"), 3)] and learned.hunches.is_empty()
}

test "until either of two meals has three days, they can make one habit between them" {
  meals = on_dates(:meal, [1, 2], "16:40") + on_dates(:meal, [2, 3], "18:00")
  expect summary(routine_on(3, meals).habits) == [(clock("17:15"), 3)]
  expect expected(meals + on_dates(:meal, [4], "18:00"), 4) == [clock("18:00")]
}
