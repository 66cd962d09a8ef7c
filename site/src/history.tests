import ./days { Minute, time_on }
import ./helpers { AnyWeek, journal_of, march, on_dates }
import ./journal { Care }
import ./pup { Pup }

// The waits that someone would see, if they looked every so many minutes.
fn watch(visits: [Visit], from: Int, until: Int, every_minutes: Int) -> List<Expectation> {
  logged = journal_of(visits)
  var watched = List<Expectation>()
  for now in from..until by every_minutes {
    if Pup.at(logged, Week(), now).awaited is some(it) and not watched.has(it) { watched.push(it) }
  }

  watched
}

test "the missed visits are just those that someone watching would have seen it wait for" {
  visits = on_dates(:walk, [-7, -1, 0], "11:00") + on_dates(:meal, [1, 2, 3], "23:50")
  watched = watch(visits, march(3, "23:50"), march(9, "12:00"), 5)
  expect watched.size == 5 and missed(visits, Week(), march(9, "12:00")) == watched
}

test "that holds for any care at any time of day" (care: Care, minute: Minute) {
  visits = [1, 2, 3].map(date => Visit { care, at: time_on(day_of(march(date, "12:00")), minute) })
  leaves = visits[2].at
  returns = leaves + 5 * 1440 + 46
  watched = watch(visits, leaves, returns, 30)
  expect watched.size == 3 and missed(visits, Week(), returns) == watched
}

test "it holds for any week too" (any_week: AnyWeek, minute: Minute) {
  visits = List.filled_by(10, i => Visit { care: :meal, at: march(i + 1, "00:00") + minute })
  (logged, week, leaves) = (journal_of(visits), any_week.week(), visits[9].at)
  watched = List
    .filled_by(40, i => leaves + (i + 1) * 1440)
    .filter_map(now => Pup.at(logged, week, now).awaited)
  expect missed(visits, week, leaves + 40 * 1440 + 46) == watched
}

test "a visit isn't missed until its wait is over" {
  visits = on_dates(:meal, [1, 2, 3], "18:00")
  expect missed(visits, Week(), march(4, "18:45")).is_empty()
  expect missed(visits, Week(), march(4, "18:46")).size == 1
}

test "in a century away, it only waits until it forgets" {
  away = missed(on_dates(:meal, [1, 2, 3], "18:00"), Week(), march(36_500, "12:00"))
  expect away.size == 23 and away.last()?.due == march(36, "18:00")
}
