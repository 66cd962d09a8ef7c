import test_tabs { open_tab, wait }
import ./browsing { open_in, read, save_visits, saved_key, story_in }
import ./helpers { last_weeks_routine, march }

// It sleeps from half a minute past nine until 5:55 PM. No timer runs meanwhile, so to the page its
// clock just jumps.
data SleepyDevice {}

SleepyDevice is Device {
  fn moment(self) -> Moment {
    has_slept = Clock.now().ms() >= march(1, "09:00") * 60_000 + 30_000
    Clock.now() + if has_slept { 8h + 55m } else { 0s }
  }
}

test "the page catches up as soon as a sleeping device wakes"
    with test_tabs, Device = SleepyDevice {} {
  // This doesn't reload, since a page that's unloading can't reach the test's provider.
  tab = open_tab("/")
  save_visits(tab, last_weeks_routine())
  tab.hide()
  wait(40s)
  expect tab.title() == "The Dinnertime Wolf"
  tab.show()
  expect read(tab, ".story h2, .dial .time") == ["Juniper is howling at the door", "5:55 PM"]
}

test "a pet goes by the true time, even if the page hasn't caught up yet"
    with test_tabs, Device = SleepyDevice {} {
  tab = open_tab("/")
  save_visits(tab, last_weeks_routine())
  wait(40s)
  expect read(tab, ".dial .time") == ["9:00 AM"]
  tab.click("Pet Juniper")
  expect read(tab, ".story h2, .dial .time") == ["Juniper is waiting at the door", "5:55 PM"]
}

test "visits are logged by the person's own clock" with test_tabs {
  tab = open_in("Asia/Kolkata")
  tab.click("Feed")
  expect (tab.stored(:unsent, saved_key) else "").contains("{march(1, "14:30")}")
}

test "a habit keeps its time when the clocks go forward" with test_tabs {
  // The test starts at 3 AM in Chicago, where summer time begins on March 14. The test browser's
  // clock goes wrong if it waits before any tab has opened.
  open_in("America/Chicago").close()
  wait(15h)
  for _ in 0..3 {
    tab = open_in("America/Chicago")
    tab.click("Feed")
    tab.close()
    wait(24h)
  }

  wait(24h * 11 - 65m)
  expect story_in(open_in("America/Chicago"))
    == "Juniper is howling at the door. It expects dinner at about 6:00 PM. Pet it to calm it."
}
