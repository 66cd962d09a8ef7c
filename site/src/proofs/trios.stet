// What the claims mean by "near one time on three different days". None of this is built.
import ../days { Minute, exact_time, is_within }

// The time of a visit, and the day that it's put forward for.
pub spec data Sighting { day: Int, time: Int }

pub spec fn Sighting.lateness(self, minute: Minute) -> Int { @time - exact_time(@day, minute) }

pub spec data Trio { minute: Minute, first: Sighting, second: Sighting, third: Sighting }

// The three are on different days, and each is within 45 minutes of the trio's time.
pub spec fn Trio.is_regular(self) -> Bool {
  @first.day != @second.day
    and @first.day != @third.day
    and @second.day != @third.day
    and -45 <= @first.lateness(@minute) <= 45
    and -45 <= @second.lateness(@minute) <= 45
    and -45 <= @third.lateness(@minute) <= 45
}

// One of the three is within 90 minutes of this time. That's the width of a cluster, and a busier
// one may have taken the visit in at its edge.
pub spec fn Trio.is_beside(self, minute: Minute) -> Bool {
  is_within(90, @first.time, minute)
    or is_within(90, @second.time, minute)
    or is_within(90, @third.time, minute)
}
