// Says what the pup is doing, and why.
import locale
import ./clusters { days_to_learn }
import ./days { day_of, minute_of }
import ./expectations { Expectation }
import ./pup { Activity, Pup }
import ./words

pub table headline(activity: Activity) -> Str {
  :eating   => "is wolfing it down"
  :walking  => "is out in the meadow"
  :sleeping => "is tucked up in bed"
  :howling  => "is howling at the door"
  :waiting  => "is waiting at the door"
  :playing  => "is playing on the rug"
  :napping  => "is napping by the stove"
}

pub fn reason(pup: Pup) -> Text {
  if pup.awaited is some(awaited) {
    hope = "It expects {words.wish(awaited)} at about {words.time_of(awaited.due)}."
    return if pup.activity == :howling { "{hope} Pet it to calm it." } else { hope }
  }

  if pup.visits.is_empty() {
    return "It has just moved in. Look after it whenever suits you, and it will learn your day."
  }

  outlook(pup)
}

fn outlook(pup: Pup) -> Text {
  next = pup.next_expected()
    else return "It doesn't know when to expect you. Come at about the same time on three days."
  (wish, when) = (words.wish(next), words.when(next.due, pup.now))
  plan = if next.due < pup.now {
    "It still expects {wish}, which was due {when}."
  } else {
    "Next it expects {wish}, {when}."
  }

  if pup.activity == :napping and pup.is_usually_alone() {
    "You're usually away now. {plan}"
  } else {
    plan
  }
}

pub fn absence(name: Str, missed: [Expectation], now: Int) -> Text {
  require not missed.is_empty()

  hopes = missed.map(it => "{words.wish(it)} {words.when(it.due, now)}")
  if hopes.size <= 3 {
    return "{name} hoped for {locale.list(hopes)}. All is forgiven."
  }

  "{name} hoped for {hopes.size} visits, and the last was {hopes[hopes.size - 1]}. All is forgiven."
}

// What the pup made of the last visit, if there has been one.
pub fn lesson(pup: Pup) -> Text? {
  visit = try pup.visits.last()
  what = "{words.occasion(visit.care, minute_of(visit.at))} {words.when(visit.at, pup.now)}."
  pattern = pup.routine.pattern_of(visit, pup.week) else return what
  seen = pattern.days.size
  if seen < days_to_learn {
    "{what} That's {seen} of the {days_to_learn} days that make a habit."
  } else if pattern.will_last(pup.visits, pup.week, day_of(pup.now)) {
    "{what} It's a habit, seen on {seen} days."
  } else {
    "{what} That's {seen} days, but the oldest will be forgotten before next time."
  }
}
