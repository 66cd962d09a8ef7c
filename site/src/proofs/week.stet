// The week as the claims see it. It calls none of the code in week.stet, so that one slip can't
// change both, and its days have no limit.
part of week

pub spec fn Week.exact_kind(self, day: Int) -> DayKind {
  if @exact_mark(day) is some(kind) { return kind }
  if @exact_weekend(day).has(exact_day_of_week(day)) { :weekend } else { :weekday }
}

pub spec fn Week.exact_mark(self, day: Int) -> DayKind? {
  if -719_528 <= day <= 2_932_896 { @marks.get(day) } else { none }
}

pub spec fn Week.exact_weekend(self, day: Int) -> [DayOfWeek] {
  match @changes.last_where(change => change.from <= day) {
    some(change) => change.weekend
    none => @first_weekend
  }
}

// The runs are in order, and couldn't be joined into one.
spec fn are_apart(earlier: Run, later: Run) -> Bool {
  earlier.last < later.first and (earlier.last + 1 < later.first or earlier.kind != later.kind)
}
