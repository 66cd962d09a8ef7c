// Says what the pup is doing, and why.
import ./pup { Activity, Pup }
import ./words

pub table headline(activity: Activity) -> Str {
  :eating   => "is wolfing it down"
  :walking  => "is out in the meadow"
  :sleeping => "is tucked up in bed"
  :howling  => "is howling at the door"
  :waiting  => "is waiting at the door"
  :playing  => "is playing on the rug"
  :napping  => "is napping by the stove"
}

pub fn reason(pup: Pup) -> Text {
  if pup.awaited is some(awaited) {
    return "It expects {words.wish(awaited)} at about {words.time_of(awaited.due)}."
  }

  if pup.visits.is_empty() {
    return "It has just moved in. Look after it whenever suits you, and it will learn your day."
  }

  outlook(pup)
}

fn outlook(pup: Pup) -> Text {
  next = pup.next_expected()
    else return "It doesn't know when to expect you. Come at about the same time on three days."
  plan = "Next it expects {words.wish(next)}, {words.when(next.due, pup.now)}."
  if pup.activity == :napping { "You're usually away now. {plan}" } else { plan }
}
