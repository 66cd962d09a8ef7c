// Looks back at what the pup expected on earlier days, and at the waits that came to nothing.
import ./days { day_of }
import ./expectations { Expectation }
import ./journal { Visit }
import ./routine
import ./week { Week }

// `expected` is what the pup had in mind as the day began.
pub data PastDay { key day: Int, expected: List<Expectation>, visits: List<Visit> }

// The latest days up to today, but no more than `limit`, and none before the first visit.
pub fn latest_days(visits: [Visit], week: Week, today: Int, limit: Int) -> List<PastDay> {
  first_visit = visits.first() else return []
  var found = List<PastDay>()
  for day in max(day_of(first_visit.at), today - limit + 1)..=today {
    known = routine.learn(visits.filter(visit => day_of(visit.at) < day), week, day)
    found.push(PastDay {
      day,
      expected: expectations.on_day(known.habits, week, day),
      visits: visits.filter(visit => day_of(visit.at) == day),
    })
  }

  found
}

// The waits that have run out since the last visit, oldest first.
pub fn missed(visits: [Visit], week: Week, now: Int) -> List<Expectation> {
  last = visits.last() else return []
  last_day = day_of(last.at)
  var found = List<Expectation>()

  // Once the last visit is forgotten, there's nothing left to wait for.
  for day in last_day..=min(day_of(now), last_day + routine.memory_span) {
    expected = expectations.on_day(routine.learn(visits, week, day).habits, week, day)
    found.append(expected.filter(it => last.at < it.wait_end() < now and not it.is_met(visits)))
  }

  found
}
