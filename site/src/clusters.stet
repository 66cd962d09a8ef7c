// Finds the times of day that visits bunch round. These are only proposals, and routine.stet
// decides which of them the pup may expect.
//
// - A *stretch* is a span of the clock, such as 5:30 to 7:00, on every day alike. It's 90 minutes
//   long, unless it's cut short at a *divider* between two meals, walks or bedtimes of one day.
// - A *bunch* is a stretch with each day's first visit in it. Many are tried, and they overlap.
// - A *cluster* is a bunch that was chosen, and given a middle. It uses up its stretch's visits, so
//   no visit is in two clusters.
import ./days {
  Minute, day_length, day_of, day_start, exact_day, exact_time, gap, hour, into_day, is_within,
  minute_of, time_on,
}
import ./proofs/trios { Sighting, Trio }

part proofs/clusters

// A visit is near a time if it's within this many minutes of it.
pub const near = 45
pub const days_to_learn = 3

// The length of a stretch that no divider has cut short.
const full_length = 2 * near

pub data Cluster { middle: Minute, days: List<Int> }

type Length = Int where 0 <= it <= full_length

// Each day with a visit in the stretch gives one offset, which is how long after `start` its first
// came.
type Bunch {
  start: Minute,
  length: Length = full_length,
  days: List<Int> = [],
  offsets: List<Int> = [],
}
  claim has_no_repeats(@days) and @days.size == @offsets.size
  claim every offset in @offsets { 0 <= offset <= @length }

// The clusters of `times` that fall on the days given, with the habits first.
pub fn find(times: [Int], on_days: [Int]) -> List<Cluster> {
  proved require has_no_repeats(on_days)
  claim terminates
  claim every trio: Trio {
    if is_among(trio, times, on_days) { is_gathered(trio, result, times, on_days) }
  }

  dividers = dividers_of(times).sorted()
  var unclaimed: List<Int> = copy times, found = List<Cluster>()
  loop {
    decreases unclaimed.size

    // A trio stays whole until a habit beside it takes one of its times.
    invariant every trio: Trio {
      if is_among(trio, times, on_days) {
        is_among(trio, unclaimed, on_days) or is_gathered(trio, found, times, on_days)
      }
    }

    (best, offset) = best_bunch(times, unclaimed, on_days, dividers) else return found
    spec before = unclaimed
    found.push(best.cluster_at(offset))
    unclaimed.retain(time => minute_of(time - best.start) > best.length)

    // A habit may be at the edge of its stretch, and the times just past that are its own too.
    middle = minute_of(best.start + offset)
    if best.is_habit_at(offset, times, on_days) {
      unclaimed.retain(time => gap(minute_of(time), middle) > near)
    }

    // The middle and the stretch both lie in the 90 minutes from its start, so the middle is beside
    // each time that the cluster takes.
    prove every time in before { unclaimed.has(time) or is_within(90, time, middle) }
  }
}

// Care that comes again soon is a second meal, walk or bedtime, and not the first one moved. So the
// clock is divided between the two. Each divider is the last minute of the earlier side.
fn dividers_of(times: [Int]) -> List<Minute> {
  // Care that comes once a day is free to drift.
  claim result.is_empty() == every first in times {
    every second in times { not (45 < second - first <= 180) }
  }

  times.filter_map(first => start_of_widest_gap(first, try repeat_of(first, times), times))
}

// The soonest time that's over 45 minutes and up to three hours after `first`.
fn repeat_of(first: Int, times: [Int]) -> Int? {
  claim (result is none) == every time in times { not (45 < time - first <= 180) }

  times.filter(time => near < time - first <= 3 * hour).min()
}

// The minute of the visit before the widest gap that every day's visits leave on the clock between
// `first` and `second`. Of two gaps that tie, it's the earlier.
fn start_of_widest_gap(first: Int, second: Int, times: [Int]) -> Minute {
  between = times.map(time => minute_of(time - first)).filter(it => it <= second - first).sorted()
  var widest = 0
  for i in 1..between.size - 1 {
    if between[i + 1] - between[i] > between[widest + 1] - between[widest] { widest = i }
  }

  minute_of(first + between[widest])
}

// The bunch that makes the next cluster, and the offset of its middle.
fn best_bunch(times: [Int], unclaimed: [Int], on_days: [Int], dividers: [Minute]) -> (Bunch, Int)? {
  proved require has_no_repeats(on_days)
  proved require every time in unclaimed { times.has(time) }
  claim if result is some((_, offset)) { 0 <= offset <= full_length }
  claim if result is some((best, _)) { starts_at_one_of(best, unclaimed) }
  claim if is_regular(unclaimed, on_days) {
    result is some((best, offset)) and has_three_days(best.days, best.start, offset, times, on_days)
  }

  (whole, whole_at_dawn) = (bunches_of(unclaimed, on_days), dawn_bunches(unclaimed, on_days))
  (cut, cut_at_dawn) = (cut_short(whole, dividers), cut_short(whole_at_dawn, dividers))

  // The first choice is a habit that keeps to one side of every divider.
  if best_habit(cut, times, unclaimed, on_days) is some(habit) { return habit }
  if best_habit(cut_at_dawn, times, unclaimed, on_days) is some(habit) { return habit }

  // Three days always make a habit, so the second choice is one that reaches across a divider.
  if best_habit(whole, times, unclaimed, on_days) is some(habit) { return habit }
  if best_habit(whole_at_dawn, times, unclaimed, on_days) is some(habit) { return habit }
  proof some_bunch_is_a_habit(whole + whole_at_dawn, unclaimed, on_days)

  // With no habit left, it's a hunch.
  hunch = try cut.min_by(bunch => bunch.rank())
  (hunch, hunch.mean())
}

// The best of these bunches that's a habit, and the offset of its middle. Away from the mean only
// unclaimed times count, so a bunch can't move over to borrow another habit's visits.
fn best_habit(bunches: [Bunch], times: [Int], unclaimed: [Int], on_days: [Int]) -> (Bunch, Int)? {
  proved require every time in unclaimed { times.has(time) }
  claim if result is some((best, offset)) {
    bunches.has(best)
      and 0 <= offset <= full_length
      and has_three_days(best.days, best.start, offset, times, on_days)
  }

  claim if result is none {
    every bunch in bunches { not could_be_habit(bunch, unclaimed, on_days) }
  }

  ranked =
    bunches.filter(bunch => bunch.days.size >= days_to_learn).sorted_by(bunch => bunch.rank())
  for at, bunch in ranked {
    invariant every other in ranked[..at] { not could_be_habit(other, unclaimed, on_days) }

    if bunch.is_habit_at(bunch.mean(), times, on_days) { return (bunch, bunch.mean()) }
    if bunch.nearest_habit(unclaimed, on_days) is some(offset) { return (bunch, offset) }
  }

  none
}

// The lowest rank is the best. That's the most days, then the tightest, then the earliest in the
// pup's day.
fn Bunch.rank(self) -> (Int, Int, Minute) { (-@days.size, @scatter(), into_day(@start)) }

// Any stretch can slide later until it starts at a visit without losing one, so only those starts
// have to be tried, and each only once.
fn bunches_of(times: [Int], on_days: [Int]) -> List<Bunch> {
  proved require has_no_repeats(on_days)
  claim every bunch in result { starts_at_one_of(bunch, times) }
  claim has_every_stretch(result, times, on_days)

  var starts = List<Minute>()
  for at, time in times {
    invariant every start in starts {
      any it in times { start == it.floor_mod(day_length) }
    }

    invariant every done in times[..at] { starts.has(done.floor_mod(day_length)) }

    if not starts.has(minute_of(time)) { starts.push(minute_of(time)) }
  }

  starts.map(start => bunch_from(start, times, on_days)).filter(bunch => not bunch.days.is_empty())
}

// A habit soon after 4 AM may have a stretch that opens before that, on the day before its own.
fn dawn_bunches(times: [Int], on_days: [Int]) -> List<Bunch> {
  proved require has_no_repeats(on_days)
  claim every bunch in result { starts_at_one_of(bunch, times) }
  claim has_every_dawn_stretch(result, times, on_days)

  at_dawn = times.filter(
    time => gap(minute_of(time), day_start) <= full_length and on_days.has(day_of(time))
  )
  eves = on_days.map(day => day - 1)
  bunches = bunches_of(at_dawn, eves)

  // Without this step, the proof takes a long search.
  prove every bunch in bunches {
    if is_complete(bunch, at_dawn, eves) { is_complete_at_dawn(bunch, times, on_days) }
  }

  bunches
}

fn bunch_from(start: Minute, times: [Int], on_days: [Int]) -> Bunch {
  proved require has_no_repeats(on_days)
  claim result.start == start
  claim every day in on_days {
    every time in times {
      if is_in_stretch(time, day, start) { result.days.has(day) }
    }
  }

  var bunch = Bunch { start }
  for day in on_days {
    opens = time_on(day, start)
    first = times.filter(time => opens <= time <= opens + full_length).min() else continue
    bunch.days.push(day)
    bunch.offsets.push(first - opens)
  }

  bunch
}

// Ends each bunch at the first divider in its stretch, and drops any that's left with no visit.
fn cut_short(bunches: [Bunch], dividers: [Minute]) -> List<Bunch> {
  claim every part in result {
    not part.days.is_empty() and any bunch in bunches { part.start == bunch.start }
  }

  bunches
    .map(bunch => bunch.up_to(length_from(bunch.start, dividers)))
    .filter(part => not part.days.is_empty())
}

// How long a stretch from `start` can be without crossing a divider. They're in the clock's order.
fn length_from(start: Minute, dividers: [Minute]) -> Length {
  if dividers.is_empty() { return full_length }

  // A stretch can run past midnight, so after the clock's last divider comes its first.
  next = dividers.get(dividers.partition_point(divider => divider < start)) else dividers[0]
  min(minute_of(next - start), full_length)
}

fn Bunch.up_to(self, length: Length) -> Bunch {
  claim result.start == @start

  var part = Bunch { start: @start, length }
  for i, offset in @offsets {
    if offset > length { continue }
    part.days.push(@days[i])
    part.offsets.push(offset)
  }

  part
}

// The nearest offset to the mean at which the bunch is a habit, or the earlier of two that tie.
// This goes by the full length, even if the bunch was cut short. A divider settles which visits the
// bunch has and uses up, but at about 4 AM the only minutes with three days may be past it.
fn Bunch.nearest_habit(self, times: [Int], on_days: [Int]) -> Int? {
  claim if result is some(offset) { has_three_days(@days, @start, offset, times, on_days) }
  claim if result is some(offset) { 0 <= offset <= full_length }
  claim if could_be_habit(self, times, on_days) { result is not none }

  mean = @mean()
  for distance in 0..full_length + 1 {
    invariant every offset in 0..=full_length {
      if mean - distance < offset < mean + distance {
        not has_three_days(@days, @start, offset, times, on_days)
      }
    }

    (earlier, later) = (mean - distance, mean + distance)
    if earlier >= 0 and @is_habit_at(earlier, times, on_days) { return earlier }
    if later <= full_length and @is_habit_at(later, times, on_days) { return later }
  }

  none
}

fn Bunch.is_habit_at(self, offset: Int, times: [Int], on_days: [Int]) -> Bool {
  claim result == has_three_days(@days, @start, offset, times, on_days)

  seen_on = @days.filter(day => {
    due = time_on(day, @start) + offset
    on_days.has(day_of(due)) and times.any(time => (time - due).abs() <= near)
  })

  prove has_no_repeats(seen_on)
  prove every day in seen_on {
    @days.has(day) and is_met_on_a_given_day(exact_time(day, @start) + offset, times, on_days)
  }

  prove if seen_on.size >= 3 {
    seen_on[0] != seen_on[1] and seen_on[0] != seen_on[2] and seen_on[1] != seen_on[2]
  }

  seen_on.size >= days_to_learn
}

// The pup's day may turn between a bunch's start and its middle, and it's the middle that counts.
fn Bunch.cluster_at(self, offset: Int) -> Cluster {
  claim result.middle == (@start + offset).floor_mod(day_length)
  claim every day in @days {
    any same in result.days {
      exact_time(same, result.middle) == exact_time(day, @start) + offset
    }
  }

  Cluster {
    middle: minute_of(@start + offset),
    days: @days.map(day => day_of(time_on(day, @start) + offset)),
  }
}

// This is rounded to the nearest minute.
fn Bunch.mean(self) -> Int {
  claim 0 <= result <= full_length

  (@offsets.sum() + @offsets.size / 2) / @offsets.size
}

fn Bunch.scatter(self) -> Int {
  mean = @mean()
  @offsets.sum(offset => (offset - mean).abs())
}
