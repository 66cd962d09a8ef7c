// Why it can't matter how the practice clock came to where it is.
part of month

pub type Move = play | wind(minutes: Int)

// Any mix of playing and winding either way leaves the same month, and the same pup, as one jump to
// that time. Nothing calls this, and it's only a function because a lemma can't edit.
pub fn playing_changes_nothing(month: Month, moves: [Move]) -> Bool {
  claim result

  var played = copy month, jumped = copy month
  for move in moves {
    match move {
      :play => played.step()
      :wind(minutes) => played.wind(minutes)
    }
  }

  jumped.wind(played.elapsed - month.elapsed)
  played == jumped and played.pup() == jumped.pup()
}
