// One kind of day as the pup imagines it, ready to be drawn on the clock.
import ./clusters { near }
import ./days { DayKind, Minute, day_length, day_of, into_day, minute_of }
import ./expectations { howl_length }
import ./journal { Visit }
import ./pup { Pup }
import ./routine { Habit }

pub data Stretch { start: Minute, length: Int }

pub data Timetable {
  habits: List<Habit>,
  hunches: List<Habit>,
  naps: List<Stretch>,
  howls: List<Stretch>,
  remembered: List<Visit>,
}

pub fn Timetable.of(pup: Pup, kind: DayKind) -> Timetable {
  habits = pup.routine.habits.filter(habit => habit.kind == kind)
  dinners = habits.filter(habit => expectations.is_dinner(habit.care, kind, habit.minute, habits))
  remembered_days = routine.remembered_days(pup.visits, pup.week, kind, day_of(pup.now))
  Timetable {
    habits,
    hunches: pup.routine.hunches.filter(hunch => hunch.kind == kind),
    naps: naps_between(habits),
    howls: dinners.map(it => Stretch {
      start: minute_of(it.minute - howl_length),
      length: howl_length,
    }),
    remembered: pup.visits.filter(visit => remembered_days.has(day_of(visit.at))),
  }
}

pub fn wait_for(habit: Habit) -> Stretch {
  Stretch { start: minute_of(habit.minute - near), length: 2 * near }
}

// The gaps from each wait to the next, round the whole clock.
fn naps_between(habits: [Habit]) -> List<Stretch> {
  var naps = List<Stretch>()
  for i, habit in habits {
    next_due = match habits.get(i + 1) {
      some(next) => Int(into_day(next.minute))
      none => into_day(habits[0].minute) + day_length
    }

    length = next_due - into_day(habit.minute) - 2 * near
    if length > 0 {
      naps.push(Stretch { start: minute_of(habit.minute + near), length })
    }
  }

  naps
}
