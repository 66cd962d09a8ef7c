import messages
import ./days { Minute, day_of, time_on }
import ./helpers {
  AnyWeek, day_in_march, journal_of, last_week, march, on_dates, run_of, week_marked,
}
import ./journal { Care, Visit }
import ./timetable { Timetable }
import ./week { Week }

with Intl = messages.English {}

// Some care at one time from Monday to Wednesday, which comes so many minutes early on Thursday.
data Usual { care: Care, minute: Minute, early_by: Int where 0 <= it <= 120 }
type Usuals = List<Usual> where it.size <= 3

fn says_usually_away(pup: Pup) -> Bool { reason(pup).starts_with("You're usually away now.") }

test "after an early dinner, it doesn't say that you're usually away at dinnertime" {
  logged = journal_of(on_dates(:meal, [1, 2, 3], "18:00") + on_dates(:meal, [4], "17:15"))
  expect not says_usually_away(Pup.at(logged, Week(), march(4, "18:00")))
  expect says_usually_away(Pup.at(logged, Week(), march(4, "20:00")))
}

test "it says that you're usually away just when it naps where the clock has a nap" (
  usuals: Usuals,
) {
  monday = day_of(march(1, "12:00"))
  logged = journal_of(usuals.flat_map(it => List.filled_by(4, i => Visit {
    care: it.care,
    at: time_on(monday + i, it.minute) - if i == 3 { it.early_by } else { 0 },
  })))

  for now in march(4, "04:00")..march(5, "04:00") by 7 {
    pup = Pup.at(logged, Week(), now)
    is_marked =
      Timetable.of(pup, :weekday).naps.any(nap => 0 < minute_of(now - nap.start) < nap.length)
    expect says_usually_away(pup) == (pup.activity == :napping and is_marked)
    if is_marked { expect pup.awaited is none }
  }
}

test "before a long holiday, it says how many days it has and that they won't last" {
  logged = journal_of(last_week(:walk, "12:00") + on_dates(:walk, [1], "12:00"))
  (holiday_ends, ending) = each(
    (31, "It's a habit, seen on 4 days."),
    (32, "That's 4 days, but the oldest will be forgotten before next time."),
    (99, "That's 4 days, but the oldest will be forgotten before next time."),
  )
  pup = Pup.at(logged, week_marked([run_of(2, holiday_ends, :weekend)]), march(1, "12:00"))
  expect (lesson(pup) else "").ends_with(ending)
}

type Age = Int where 1 <= it <= 35
type Ages = List<Age> where 1 <= it.size <= 8

test "it calls a walk a habit just when it will be at the door for that next time" (
  any_week: AnyWeek,
  minute: Minute,
  ages: Ages,
  is_fed_daily: Bool,
  seen_after: u16,
) {
  (week, today) = (any_week.week(), day_in_march(each(22, 27)))
  walked = time_on(today, minute)
  weekly: List<Int> = [0, 7]
  var visits =
    (weekly + ages.map(age => Int(age))).map(age => Visit { care: :walk, at: walked - age * 1440 })
  if is_fed_daily {
    visits += List.filled_by(40, i => Visit { care: :meal, at: walked - 720 - i * 1440 })
  }

  logged = journal_of(visits)
  days_on = List
      .filled_by(80, i => i + 1)
      .first_where(it => week.kind_of(today + it) == week.kind_of(today))
    else panic("the marks end before then")
  next_time = walked + days_on * 1440
  will_wait = Pup.at(logged, week, next_time).awaited is not none

  // The note stays up until the next visit, or the first that's missed.
  for now in [walked, min(walked + seen_after, next_time)] {
    pup = Pup.at(logged, week, now)
    note = lesson(pup) else panic("it has had a visit")
    days = pup.routine.habits.first_where(
      it => it.care == :walk and it.kind == week.kind_of(today)
    )?.days
    expect note.contains("It's a habit") == will_wait
    if days is some(seen) and not will_wait and seen[0] == today {
      expect note.ends_with(
        "That's {seen.size} days, but the oldest will be forgotten before next time."
      )
    }
  }
}
