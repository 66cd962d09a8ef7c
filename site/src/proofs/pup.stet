// What the pup does in every case, and what follows from a Pup's claims about midnight, weekends,
// what it says is next and calming.
part of pup

// This calls none of the code that it checks, and has its own copy of each number.
spec fn behaves(
  activity: Activity,
  awaited: Expectation?,
  habits: [Habit],
  visits: [Visit],
  week: Week,
  now: Int,
  is_calm: Bool,
) -> Bool {
  if was_last(:meal, 10, visits, now) { return activity == :eating and awaited is none }
  if was_last(:walk, 20, visits, now) { return activity == :walking and awaited is none }
  if was_last(:bedtime, 90, visits, now) { return activity == :sleeping and awaited is none }

  if any it: Expectation { is_nearly_dinner(it, habits, visits, week, now) } {
    return activity == (if is_calm { :waiting } else { :howling })
      and awaited is some(it)
      and is_nearly_dinner(it, habits, visits, week, now)
  }

  if any it: Expectation { expectations.is_awaited(it, habits, visits, week, now) } {
    return activity == :waiting
      and awaited is some(it)
      and expectations.is_awaited(it, habits, visits, week, now)
  }

  if was_last(:bedtime, 8 * 60, visits, now) { return activity == :sleeping and awaited is none }

  is_alone = every visit in visits { now - visit.at >= 45 }
  knows_the_day = any habit in habits { habit.kind == week.exact_kind(exact_day(now)) }
  awaited is none and activity == if is_alone and knows_the_day { :napping } else { :playing }
}

// The last visit was this care, less than so many minutes ago.
spec fn was_last(care: Care, minutes: Int, visits: [Visit], now: Int) -> Bool {
  visits.last() is some(last) and last.care == care and now - last.at < minutes
}

// Three nights' visits near midnight have a habit beside them, whichever side of midnight each is
// on. If that care has come at no other time, then that one habit is near all three.
pub proof fn midnight_is_no_barrier(pup: Pup, kind: DayKind, a: Visit, b: Visit, c: Visit) {
  require a.care == b.care and b.care == c.care
  require exact_day(a.at) < exact_day(b.at) < exact_day(c.at)
  require is_remembered_at_midnight(a, kind, pup)
  require is_remembered_at_midnight(b, kind, pup)
  require is_remembered_at_midnight(c, kind, pup)
  claim any habit in pup.routine.habits {
    habit.care == a.care
      and habit.kind == kind
      and at_midnight(a, b, c).is_beside(habit.minute)
      and if are_the_only_ones(a, b, c, pup.visits) { is_near_all(habit, a, b, c) }
  }

  prove at_midnight(a, b, c).is_regular()

  routine.a_trio_has_a_habit(
    at_midnight(a, b, c),
    pup.routine.habits,
    a.care,
    kind,
    pup.visits,
    pup.week,
    exact_day(pup.now),
  )
  prove every habit in pup.routine.habits {
    if habit.care == a.care and are_the_only_ones(a, b, c, pup.visits) {
      is_near_all(habit, a, b, c)
    }
  } by {
    a_habit_needs_all_three(habit, pup.visits, pup.week, exact_day(pup.now), a, b, c)
  }
}

// Someone who only gives some care on weekdays is never expected to at the weekend, or vice versa.
pub proof fn days_off_stay_quiet(pup: Pup, care: Care, kind: DayKind) {
  require every visit in pup.visits {
    if visit.care == care { pup.week.exact_kind(exact_day(visit.at)) == kind }
  }

  claim every habit in pup.routine.habits {
    if habit.care == care { habit.kind == kind }
  }

  claim if pup.awaited is some(it) and it.care == care {
    pup.week.exact_kind(exact_day(it.due)) == kind
  }
}

// Whoever next comes at the time that the pup said finds it at the door. If it's still busy then,
// or that time has passed, it's there as soon as it's free.
pub proof fn it_keeps_its_word(
  journal: Journal,
  week: Week,
  now: Int,
  calms: [Time],
  said: Expectation,
  comes: Int,
) {
  require Pup.at(journal, week, now, calms: calms).next_expected() == said
  require comes >= max(now, said.due) and not is_busy(journal.until(now), comes)
  require comes == max(now, said.due) or is_busy(journal.until(now), comes - 1)
  require journal.until(comes) == journal.until(now)
  claim Pup.at(journal, week, comes, calms: calms).awaited is not none
}

// Whatever it goes to the door for later in its day, the visit that it names is due no later.
pub proof fn it_skips_nothing(journal: Journal, week: Week, now: Int, later: Int, calms: [Time]) {
  require now <= later and exact_day(later) == exact_day(now)
  require journal.until(later) == journal.until(now)

  spec said = Pup.at(journal, week, now, calms: calms).next_expected()
  claim if Pup.at(journal, week, later, calms: calms).awaited is some(it) {
    said is some(named) and named.due <= it.due
  }
}

// Calming only ever turns a howl into a wait for the same dinner. It isn't a visit, teaches the pup
// nothing, and neither brings it to the door nor sends it away.
pub proof fn calming_only_quiets(journal: Journal, week: Week, now: Int, calms: [Time]) {
  spec usual = Pup.at(journal, week, now)
  spec petted = Pup.at(journal, week, now, calms: calms)
  claim petted.visits == usual.visits and petted.routine == usual.routine
  claim petted.awaited == usual.awaited
  claim if usual.activity == :howling and any time in calms { time <= now <= time + 9 } {
    petted.activity == :waiting
  } else {
    petted.activity == usual.activity
  }
}

// Once it's calmed it never takes up that howl again, even if its visits or the week change.
pub proof fn a_calm_outlasts_the_howl(
  howler: Pup,
  journal: Journal,
  week: Week,
  later: Int,
  calms: [Time],
) {
  require howler.activity == :howling and howler.now <= later
  require any time in calms { time == howler.now }

  spec pup = Pup.at(journal, week, later, calms: calms)
  claim if pup.activity == :howling { pup.awaited != howler.awaited }
}

spec fn is_busy(visits: [Visit], now: Int) -> Bool {
  was_last(:meal, 10, visits, now)
    or was_last(:walk, 20, visits, now)
    or was_last(:bedtime, 90, visits, now)
}

spec fn is_remembered_at_midnight(visit: Visit, kind: DayKind, pup: Pup) -> Bool {
  pup.visits.has(visit)
    and is_within(45, visit.at, 0)
    and routine.is_remembered(exact_day(visit.at), kind, pup.visits, pup.week, exact_day(pup.now))
}

spec fn at_midnight(a: Visit, b: Visit, c: Visit) -> Trio {
  Trio { minute: 0, first: on_its_day(a), second: on_its_day(b), third: on_its_day(c) }
}

spec fn on_its_day(visit: Visit) -> Sighting {
  Sighting { day: exact_day(visit.at), time: visit.at }
}

spec fn are_the_only_ones(a: Visit, b: Visit, c: Visit, visits: [Visit]) -> Bool {
  every visit in visits {
    visit.care != a.care or visit == a or visit == b or visit == c
  }
}

spec fn is_near_all(habit: Habit, a: Visit, b: Visit, c: Visit) -> Bool {
  is_within(45, a.at, habit.minute)
    and is_within(45, b.at, habit.minute)
    and is_within(45, c.at, habit.minute)
}

proof fn a_habit_needs_all_three(
  habit: Habit,
  visits: [Visit],
  week: Week,
  today: Int,
  a: Visit,
  b: Visit,
  c: Visit,
) {
  require routine.is_earned(habit, visits, week, today)
  require habit.care == a.care and are_the_only_ones(a, b, c, visits)
  claim is_near_all(habit, a, b, c)
}
