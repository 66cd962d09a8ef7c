// Finds the times of day that visits bunch round. These are only proposals, and routine.stet
// decides which of them the pup may expect.
import ./days { Minute, minute_of, time_on }

// The visits in one stretch of the clock. Each day that has any gives one offset, which is how long
// after `start` its first came.
data Bunch { start: Minute, offsets: List<Int> }

// The middle of each cluster of `times` that fall on the days given, with the largest first. No
// cluster is more than `width` minutes across.
pub fn middles(times: [Int], on_days: [Int], width: Int) -> List<Minute> {
  var unclaimed: List<Int> = copy times, found = List<Minute>()
  loop {
    best = best_bunch(unclaimed, on_days, width) else return found
    found.push(minute_of(best.start + best.mean()))
    unclaimed.retain(time => minute_of(time - best.start) > width)
  }
}

// The stretch with the most days, or the tightest of those that tie. Any stretch can slide later
// until it starts at a visit without losing one, so only those starts have to be tried.
fn best_bunch(times: [Int], on_days: [Int], width: Int) -> Bunch? {
  times
    .map(time => bunch_from(minute_of(time), times, on_days, width))
    .filter(bunch => not bunch.offsets.is_empty())
    .min_by(bunch => (-bunch.offsets.size, bunch.scatter(), bunch.start))
}

fn bunch_from(start: Minute, times: [Int], on_days: [Int], width: Int) -> Bunch {
  offsets = on_days.filter_map(day => {
    opens = time_on(day, start)
    first = try times.filter(time => opens <= time <= opens + width).min()
    some(first - opens)
  })

  Bunch { start, offsets }
}

// This is rounded to the nearest minute.
fn Bunch.mean(self) -> Int { (@offsets.sum() + @offsets.size / 2) / @offsets.size }

fn Bunch.scatter(self) -> Int {
  mean = @mean()
  @offsets.sum(offset => (offset - mean).abs())
}
