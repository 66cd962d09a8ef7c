// Finds the times of day that visits bunch round. These are only proposals, and routine.stet
// decides which of them the pup may expect.
import ./days { Minute, day_of, day_start, gap, minute_of, time_on }

pub data Cluster { middle: Minute, days: List<Int> }

// The visits in one stretch of the clock. Each day that has any gives one offset, which is how long
// after `start` its first came.
data Bunch { start: Minute, days: List<Int> = [], offsets: List<Int> = [] }

// The clusters of `times` that fall on the days given, with the habits first. None is more than
// `width` minutes across, and no time is in two of them. A cluster's middle is the nearest minute
// to its mean at which it would be a habit, or just its mean if there's none.
pub fn find(
  times: [Int],
  on_days: [Int],
  width: Int,
  is_habit: fn(Cluster) -> Bool,
) -> List<Cluster> {
  var unclaimed: List<Int> = copy times, found = List<Cluster>()
  loop {
    (best, offset) = best_bunch(unclaimed, on_days, width, is_habit) else return found
    found.push(best.cluster_at(offset))
    unclaimed.retain(time => minute_of(time - best.start) > width)
  }
}

// The best bunch that's a habit, or else the best of all, and the offset of its middle.
fn best_bunch(
  times: [Int],
  on_days: [Int],
  width: Int,
  is_habit: fn(Cluster) -> Bool,
) -> (Bunch, Int)? {
  bunches = ranked_bunches(times, on_days, width)
  for bunch in bunches + dawn_bunches(times, on_days, width) {
    if bunch.habit_offset(width, is_habit) is some(offset) { return (bunch, offset) }
  }

  best = try bunches.first()
  (best, best.mean())
}

// The stretches with the most days come first, and the tightest of those that tie. Any stretch can
// slide later until it starts at a visit without losing one, so only those starts have to be tried.
fn ranked_bunches(times: [Int], on_days: [Int], width: Int) -> List<Bunch> {
  times
    .map(time => bunch_from(minute_of(time), times, on_days, width))
    .filter(bunch => not bunch.offsets.is_empty())
    .sorted_by(bunch => (-bunch.offsets.size, bunch.scatter(), bunch.start))
}

// A habit soon after 4 AM may have a stretch that opens before that, on the day before its own.
fn dawn_bunches(times: [Int], on_days: [Int], width: Int) -> List<Bunch> {
  at_dawn =
    times.filter(time => gap(minute_of(time), day_start) <= width and on_days.has(day_of(time)))
  ranked_bunches(at_dawn, on_days.map(day => day - 1), width)
}

fn bunch_from(start: Minute, times: [Int], on_days: [Int], width: Int) -> Bunch {
  var bunch = Bunch { start }
  for day in on_days {
    opens = time_on(day, start)
    first = times.filter(time => opens <= time <= opens + width).min() else continue
    bunch.days.push(day)
    bunch.offsets.push(first - opens)
  }

  bunch
}

// The nearest offset to the mean at which the bunch is a habit, or the earlier of two that tie.
fn Bunch.habit_offset(self, width: Int, is_habit: fn(Cluster) -> Bool) -> Int? {
  mean = @mean()
  for distance in 0..=width {
    if is_habit(@cluster_at(mean - distance)) { return mean - distance }
    if is_habit(@cluster_at(mean + distance)) { return mean + distance }
  }

  none
}

// The pup's day may turn between a bunch's start and its middle, and it's the middle that counts.
fn Bunch.cluster_at(self, offset: Int) -> Cluster {
  Cluster {
    middle: minute_of(@start + offset),
    days: @days.map(day => day_of(time_on(day, @start) + offset)),
  }
}

// This is rounded to the nearest minute.
fn Bunch.mean(self) -> Int { (@offsets.sum() + @offsets.size / 2) / @offsets.size }

fn Bunch.scatter(self) -> Int {
  mean = @mean()
  @offsets.sum(offset => (offset - mean).abs())
}
