import messages
import ./helpers { journal_of, march, on_dates }

with Intl = messages.English {}

fn says_usually_away(pup: Pup) -> Bool { reason(pup).starts_with("You're usually away now.") }

test "after an early dinner, it doesn't say that you're usually away at dinnertime" {
  logged = journal_of(on_dates(:meal, [1, 2, 3], "18:00") + on_dates(:meal, [4], "17:15"))
  expect not says_usually_away(Pup.at(logged, march(4, "18:00")))
  expect says_usually_away(Pup.at(logged, march(4, "20:00")))
}
