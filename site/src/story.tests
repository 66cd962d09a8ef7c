import messages
import ./days { Minute, day_of, time_on }
import ./helpers { journal_of, march, on_dates }
import ./journal { Care, Visit }
import ./timetable { Timetable }
import ./week { Week }

with Intl = messages.English {}

// Some care at one time from Monday to Wednesday, which comes so many minutes early on Thursday.
data Usual { care: Care, minute: Minute, early_by: Int where 0 <= it <= 120 }
type Usuals = List<Usual> where it.size <= 3

fn says_usually_away(pup: Pup) -> Bool { reason(pup).starts_with("You're usually away now.") }

test "after an early dinner, it doesn't say that you're usually away at dinnertime" {
  logged = journal_of(on_dates(:meal, [1, 2, 3], "18:00") + on_dates(:meal, [4], "17:15"))
  expect not says_usually_away(Pup.at(logged, Week(), march(4, "18:00")))
  expect says_usually_away(Pup.at(logged, Week(), march(4, "20:00")))
}

test "it says that you're usually away just when it naps where the clock has a nap" (
  usuals: Usuals,
) {
  monday = day_of(march(1, "12:00"))
  logged = journal_of(usuals.flat_map(it => List.filled_by(4, i => Visit {
    care: it.care,
    at: time_on(monday + i, it.minute) - if i == 3 { it.early_by } else { 0 },
  })))

  for now in march(4, "04:00")..march(5, "04:00") by 7 {
    pup = Pup.at(logged, Week(), now)
    is_marked =
      Timetable.of(pup, :weekday).naps.any(nap => 0 < minute_of(now - nap.start) < nap.length)
    expect says_usually_away(pup) == (pup.activity == :napping and is_marked)
    if is_marked { expect pup.awaited is none }
  }
}
