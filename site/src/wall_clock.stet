// The time where the person is, to the minute.
import locale
import ./journal { Time }

const minute_ms = 60_000

// A test's page can't be given a fake Clock, but it can be given one of these that jumps.
pub port Device {
  moment() -> Moment
}

pub data ThisDevice {}

pub ThisDevice is Device {
  fn moment(self) -> Moment { Clock.now() }
}

pub var now = read_clock()

fn read_clock() -> Time {
  moment = Device.moment()
  offset = locale.utc_offset(moment) else 0s
  (moment + offset).ms().floor_div(minute_ms)
}

pub fn refresh() { @now = read_clock() }

// The page's own claim would let a task save by giving care, so each of these has one too.
task tick {
  claim never uses Storage.set

  loop {
    await sleep(Duration.from_ms(minute_ms - Device.moment().ms().floor_mod(minute_ms)))
    refresh()
  }
}

// Timers stop while a device sleeps, so look at the clock as soon as the person is back.
task catch_up {
  claim never uses Storage.set

  loop {
    await Window.wait_for(["focus", "pageshow", "visibilitychange"])
    refresh()
  }
}
