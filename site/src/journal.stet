// The log of feedings, walks and bedtimes. All that the pup knows and does is worked out from it.
import json { Json }

pub type Care = meal | walk | bedtime
pub Care is Json

// A time, as days.stet counts it, up to the end of the year 9999.
pub type Time = Int where 0 <= it < 4_223_371_680

pub data Visit { care: Care, at: Time }
pub Visit is Json

// The visits are in the order that they were logged, which isn't always the order of their times,
// since a clock can be set back.
pub type Journal { pub readonly visits: List<Visit> = [] }
pub Journal is Json

pub fn Journal.new() -> Journal { Journal {} }

// The same care in the same minute is one visit, as after a double click. It still moves to the
// end, since the pup responds to whichever came last.
pub fn Journal.log(edit self, visit: Visit) {
  claim @visits == (old @visits).filter(other => other != visit) + [visit]

  @erase(visit)
  @visits.push(visit)
}

pub fn Journal.erase(edit self, visit: Visit) {
  claim @visits == (old @visits).filter(other => other != visit)

  @visits.retain(other => other != visit)
}

// Puts an erased visit back at the place that it had. The journal may have changed since, so that
// it's shorter or has that visit again.
pub fn Journal.restore(edit self, visit: Visit, place: Size) {
  claim every it: Visit { @visits.has(it) == ((old @visits).has(it) or it == visit) }

  if not @visits.has(visit) { @visits.insert(min(place, @visits.size), visit) }
}

// The visits that have happened by `now`, oldest first.
pub fn Journal.until(self, now: Int) -> List<Visit> {
  claim is_permutation(result, @visits.filter(visit => visit.at <= now))
  claim every i in 1..result.size { result[i - 1].at <= result[i].at }

  @visits.filter(visit => visit.at <= now).sorted_by(visit => visit.at)
}
