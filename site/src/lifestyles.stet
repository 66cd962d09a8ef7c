// The pretend people who can raise a practice pup.
import random
import ./days { DayKind, Minute, hour, time_on }
import ./journal { Care, Visit }
import ./week { Week }

// Nobody is punctual, so each visit is up to this many minutes early or late.
const wobble = 18
const days_in_old_job = 14

pub table Lifestyle | title: Str     | blurb: Str {
  office            | "Nine to five" | "Early starts all week, and slow mornings at the weekend."
  night_owl         | "Night owl"    | "Dinner falls on either side of midnight, and is learned as one habit."
  new_job           | "New job"      | "On day 15, breakfast slips by an hour and dinner by three."
  midweek_off       | "Midweek off"  | "Nine to five's hours, with Tuesday and Wednesday as the weekend."
  by_hand           | "Just me"      | "Nobody comes but you. Press Feed and then +1 day, three times over."
}

pub fn Lifestyle.week(self) -> Week {
  if self == :midweek_off { Week.of([:tuesday, :wednesday]) } else { Week() }
}

// One day's visits. `days_in` is how many days of the month came before it.
pub fn Lifestyle.visits_on(self, day: Int, days_in: Int, edit rng: random.Rng) -> List<Visit> {
  var visits = List<Visit>()
  for (care, minute) in @plans(@week().kind_of(day), days_in) {
    visits.push(Visit { care, at: time_on(day, minute) + rng.below(2 * wobble + 1) - wobble })
  }

  visits
}

fn Lifestyle.plans(self, kind: DayKind, days_in: Int) -> List<(Care, Minute)> {
  match (self, kind) {
    (:by_hand, _) => []
    (:night_owl, :weekday) => [
      at(:meal, 12, 30), at(:walk, 20, 0), at(:meal, 0, 0), at(:bedtime, 2, 15),
    ]
    (:night_owl, :weekend) => [
      at(:meal, 14, 0), at(:walk, 17, 0), at(:meal, 0, 0), at(:bedtime, 3, 0),
    ]
    (:new_job, :weekday) if days_in >= days_in_old_job => [
      at(:meal, 8, 15), at(:walk, 12, 30), at(:meal, 21, 0), at(:bedtime, 23, 15),
    ]
    (_, :weekday) => [at(:meal, 7, 15), at(:walk, 12, 30), at(:meal, 18, 0), at(:bedtime, 22, 30)]
    (_, :weekend) => [at(:meal, 9, 45), at(:walk, 15, 0), at(:meal, 19, 30), at(:bedtime, 23, 55)]
  }
}

fn at(care: Care, hours: Int, minutes: Int) -> (Care, Minute) { (care, hours * hour + minutes) }
