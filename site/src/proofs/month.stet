// Why it can't matter how the practice clock came to where it is.
part of month

// Watching time go by in any number of steps ends just where skipping over it does.
pub proof fn watching_changes_nothing(month: Month, steps: [u16]) {
  claim watched(month, steps) == skipped(month, min(steps.sum(step => Int(step)), last_minute))

  if steps.size > 0 { watching_changes_nothing(month, steps[..steps.size - 1]) }
}

spec fn watched(month: Month, steps: [u16]) -> Month {
  last = steps.last() else return month
  skipped(watched(month, steps[..steps.size - 1]), last)
}

spec fn skipped(month: Month, minutes: Int) -> Month {
  var later = month
  later.wind(minutes)
  later
}

pub type Move = play | wind(minutes: Int)

// Any mix of playing and winding either way leaves the same month, and the same pup, as one jump to
// that time. Nothing calls this, and it's only a function because a lemma can't edit.
pub fn playing_changes_nothing(month: Month, moves: [Move]) -> Bool {
  claim result

  var played = copy month, jumped = copy month
  for move in moves {
    match move {
      :play => played.step()
      :wind(minutes) => played.wind(minutes)
    }
  }

  jumped.wind(played.elapsed - month.elapsed)
  played == jumped and played.pup() == jumped.pup()
}
