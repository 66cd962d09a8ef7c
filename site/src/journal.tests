import ./helpers { march }

test "a double click is one visit, but another care in that minute is a second" {
  var journal = Journal()
  at = march(1, "18:00")
  journal.log(Visit { care: :walk, at })
  journal.log(Visit { care: :walk, at })
  journal.log(Visit { care: :meal, at })
  expect journal.until(at).map(visit => visit.care) == [:walk, :meal]
}

test "after the clock is set back, a visit waits until its time comes round again" {
  var journal = Journal()
  journal.log(Visit { care: :meal, at: march(1, "18:00") })
  journal.log(Visit { care: :walk, at: march(1, "15:00") })
  expect journal.until(march(1, "17:59")).map(visit => visit.care) == [:walk]
  expect journal.until(march(1, "18:00")).map(visit => visit.care) == [:walk, :meal]
}
