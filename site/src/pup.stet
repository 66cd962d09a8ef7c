// What the pup is doing. Nothing about it is stored or ticks along. It's worked out afresh from the
// journal, the week, the calms and the time, so it can't matter whether anyone was watching in
// between.
import ./days { DayKind, day_of, exact_day, hour, is_within, minute_of }
import ./expectations { Expectation, is_nearly_dinner }
import ./journal { Care, Journal, Time, Visit }
import ./routine { Habit, Routine }
import ./proofs/trios { Sighting, Trio }
import ./week { Week }

part proofs/pup

const calm_length = 10
const play_length = 45
const night_length = 8 * hour

pub type Activity = eating | walking | sleeping | howling | waiting | playing | napping

// How long care keeps the pup from going to the door.
table busy_for(care: Care) -> Int {
  :meal    => 10
  :walk    => 20
  :bedtime => 90
}

table enjoying(care: Care) -> Activity {
  :meal    => :eating
  :walk    => :walking
  :bedtime => :sleeping
}

pub type Pup {
  pub readonly now: Int,
  // These are the visits so far, oldest first.
  pub readonly visits: List<Visit>,
  pub readonly week: Week,
  pub readonly routine: Routine,
  // Whether it has just been petted out of a howl.
  pub readonly is_calm: Bool,
  pub readonly activity: Activity,
  // This is what it's at the door for, if it's there.
  pub readonly awaited: Expectation?,
}
  // Any code that makes a Pup has to prove these, including code that's added later.
  claim every habit in @routine.habits { routine.is_earned(habit, @visits, @week, exact_day(@now)) }
  claim routine.misses_nothing(@routine.habits, @visits, @week, exact_day(@now))
  claim behaves(@activity, @awaited, @routine.habits, @visits, @week, @now, @is_calm)

// `calms` has the times at which it was petted while it howled.
pub fn Pup.at(journal: Journal, week: Week, now: Int, calms: [Time] = []) -> Pup {
  claim terminates
  claim result.now == now and result.week == week and result.visits == journal.until(now)
  claim every visit in result.visits { journal.visits.has(visit) and visit.at <= now }
  claim result.is_calm == any petted in calms { petted <= now <= petted + 9 }

  // It's never left at the door for something that it hasn't had three times at about this hour.
  claim if result.awaited is some(it) {
    routine.came_three_times(result.visits, it.care, minute_of(it.due))
  }

  // It never howls when it has just been fed.
  claim if result.activity == :howling {
    every visit in journal.visits { visit.care != :meal or not (now - 80 <= visit.at <= now) }
  }

  visits = journal.until(now)
  learned = routine.learn(visits, week, day_of(now))
  prove every habit in learned.habits {
    routine.came_three_times(visits, habit.care, habit.minute)
  } by {
    routine.no_habit_is_learned_overnight(habit, visits, week, exact_day(now))
  }

  is_calm = calms.any(petted => petted <= now < petted + calm_length)
  (activity, awaited) = choose_activity(learned.habits, visits, week, now, is_calm)
  Pup { now, visits, week, routine: learned, is_calm, activity, awaited }
}

fn choose_activity(
  habits: [Habit],
  visits: [Visit],
  week: Week,
  now: Int,
  is_calm: Bool,
) -> (Activity, Expectation?) {
  proved require every visit in visits { visit.at <= visits[visits.size - 1].at }
  proved require habits.is_empty() or not visits.is_empty()
  claim behaves(result.0, result.1, habits, visits, week, now, is_calm)

  if visits.last() is some(last) and now - last.at < busy_for(last.care) {
    return (enjoying(last.care), none)
  }

  awaited = expectations.awaited(habits, visits, week, now)
  if awaited.first_where(it => it.is_worth_a_howl(habits, week, now)) is some(dinner) {
    return (if is_calm { :waiting } else { :howling }, dinner)
  }

  if awaited.min_by(it => it.due) is some(first) { return (:waiting, first) }
  (pastime(habits, visits, week, now), none)
}

fn pastime(habits: [Habit], visits: [Visit], week: Week, now: Int) -> Activity {
  last = visits.last() else return :playing
  if last.care == :bedtime and now - last.at < night_length { return :sleeping }
  if now - last.at < play_length { return :playing }

  // Until it knows this kind of day, it has no usual absences to nap through.
  if habits.any(habit => habit.kind == week.kind_of(day_of(now))) { :napping } else { :playing }
}

pub fn Pup.days_together(self) -> Int { Set.of(@visits.map(visit => day_of(visit.at))).size }

// It grows a little on each of its first 30 days of care.
pub fn Pup.size(self) -> F64 { 0.95 + 0.008 * F64(min(@days_together(), 30)) }

pub fn Pup.next_expected(self) -> Expectation? {
  expectations.next(@routine.habits, @visits, @week, @now, @free_at())
}

// The first minute from now on at which it can go to the door.
fn Pup.free_at(self) -> Int {
  last = @visits.last() else return @now
  max(@now, last.at + busy_for(last.care))
}

// No visit is due about now, not even one that has already come.
pub fn Pup.is_usually_alone(self) -> Bool {
  expectations.awaited(@routine.habits, [], @week, @now).is_empty()
}
