// Which of the pup's days are the weekend. Every rule and view asks here for a day's kind.
import fields
import json { Json }
import time { DayNumber }
import ./days { DayKind, DayOfWeek, day_of_week, exact_day_of_week }

part proofs/week

// A mark may be this many days before or after today.
pub const mark_limit = 365

// A week always has both kinds of day.
pub type Weekend = List<DayOfWeek>
  where not it.is_empty() and DayOfWeek.all.any(day => not it.has(day))

pub type Reach = from_today | all_days

pub type Refusal = no_days | every_day | no_date | backward | too_far

// Marked days of one kind, from `first` to `last` and including both.
pub data Run { first: DayNumber, last: DayNumber, kind: DayKind }
pub Run is fields.Fields

data Change { from: Int, weekend: Weekend }
Change is Json

// The changes are in the order that they were made, and each overrides all before it from its day
// on.
pub type Week {
  first_weekend: Weekend = [:saturday, :sunday],
  changes: List<Change> = [],
  marks: Map<DayNumber, DayKind> = Map(),
}

pub Week is Json

pub fn Week.new() -> Week {
  claim every day: Int { result.exact_mark(day) is none }

  // Day 19,723 was Monday, January 1, 2024.
  claim every day: Int {
    (result.exact_kind(day) == :weekday) == ((day - 19_723).floor_mod(7) < 5)
  }

  Week {}
}

pub fn Week.of(weekend: Weekend) -> Week {
  claim every day: Int {
    result.exact_weekend(day) == weekend and result.exact_mark(day) is none
  }

  Week { first_weekend: weekend }
}

// The usual weekend that's in force on a day.
pub fn Week.weekend_on(self, day: Int) -> Weekend {
  claim result == @exact_weekend(day)

  @changes.last_where(change => change.from <= day)?.weekend else @first_weekend
}

pub fn Week.mark_on(self, day: Int) -> DayKind? {
  claim result == @exact_mark(day)

  @marks.get(try DayNumber.of(day))
}

pub fn Week.kind_of(self, day: Int) -> DayKind {
  claim result == @exact_kind(day)

  if @mark_on(day) is some(kind) { return kind }
  if @weekend_on(day).has(day_of_week(day)) { :weekend } else { :weekday }
}

pub fn Week.set_weekend(edit self, ticked: [DayOfWeek], reach: Reach, today: Int) {
  claim succeeds
    == (any day: DayOfWeek { ticked.has(day) } and any day: DayOfWeek { not ticked.has(day) })
  claim if fails { identical(self, old self) }
  claim if succeeds {
    every day: Int {
      if reach == :all_days or day >= today {
        @exact_weekend(day) == ticked
      } else {
        @exact_weekend(day) == (old self).exact_weekend(day)
      }
    }
  }

  claim every day: Int { @exact_mark(day) == (old self).exact_mark(day) }

  // A new job never rewrites the past.
  claim every day: Int {
    if reach == :from_today and day < today { @exact_kind(day) == (old self).exact_kind(day) }
  }

  if ticked.is_empty() { fail Refusal.no_days }
  weekend = Weekend.of(ticked) else fail Refusal.every_day
  match reach {
    :from_today => @changes.push(Change { from: today, weekend })
    :all_days => (@first_weekend, @changes) = (weekend, [])
  }
}

pub fn Week.mark(edit self, run: Run, today: Int) {
  claim succeeds == (today - 365 <= run.first <= run.last <= today + 365)
  claim if fails { identical(self, old self) }
  claim if succeeds {
    every day: Int {
      @exact_mark(day)
        == if run.first <= day <= run.last { some(run.kind) } else { (old self).exact_mark(day) }
    }
  }

  claim every day: Int { @exact_weekend(day) == (old self).exact_weekend(day) }

  if run.last < run.first { fail Refusal.backward }
  if today > run.first + mark_limit or today < run.last - mark_limit { fail Refusal.too_far }
  for day in run.first..=run.last { @marks[day] = run.kind }
}

// A day that another tab has since marked as the other kind keeps that mark.
pub fn Week.unmark(edit self, run: Run) {
  claim every day: Int {
    before = (old self).exact_mark(day)
    @exact_mark(day)
      == if run.first <= day <= run.last and before == run.kind { none } else { before }
  }

  claim every day: Int { @exact_weekend(day) == (old self).exact_weekend(day) }

  @marks.retain((day, kind) => day < run.first or day > run.last or kind != run.kind)
}

// The marks by date, with consecutive days of one kind joined.
pub fn Week.runs(self) -> List<Run> {
  claim every run in result {
    run.first <= run.last and every day in run.first..=run.last { @exact_mark(day) == run.kind }
  }

  claim every day, _ in @marks {
    any run in result { run.first <= day <= run.last }
  }

  claim every i in 1..result.size { are_apart(result[i - 1], result[i]) }

  var found = List<Run>()
  marked = @marks.keys().sorted()
  for at, day in marked {
    invariant if at == 0 { found.is_empty() } else { found.last()?.last == marked[at - 1] }

    kind = @marks.get(day) else panic("it's one of the keys")
    if found.last() is some(run) and run.last + 1 == day and run.kind == kind {
      found[found.size - 1].last = day
    } else {
      found.push(Run { first: day, last: day, kind })
    }
  }

  found
}
