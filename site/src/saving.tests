// Every change to the pup or the week is saved, or the person is told that it wasn't.
import test_tabs { BrowserTab, css, open_tab, wait }
import ./browsing { last_wednesday_to_friday, open_later, read }
import ./helpers { march, on_dates }

with test_tabs

fn is_warned(tab: BrowserTab) -> Bool {
  tab.has_text(css("body"), "Your changes couldn't be saved on this device.")
}

test "each visit that isn't saved is warned of, and once there's room they're saved again" {
  set_time_limit(480s)
  first = open_later(on_dates(:meal, last_wednesday_to_friday, "18:00"), march(1, "12:00"))
  second = open_tab("/")
  first.set_storage_full(true)
  for until_next in [1h, 5h] {
    first.click("Walk")
    expect is_warned(first)
    first.click("Dismiss")
    expect not is_warned(first)
    wait(until_next)
  }

  first.set_storage_full(false)
  second.click("Feed")
  second.close()
  for (until_then, button) in [(4h, "Tuck in"), (20h, "Feed"), (24h, "Feed")] {
    wait(until_then)
    first.click(button)
    expect not is_warned(first)
  }

  first.reload()
  first.click(css(".diary summary"))
  expect read(first, ".diary tbody tr") == [
    "Dinner Mar 3, 2027, 6:00 PM Wednesday (weekday)",
    "Dinner Mar 2, 2027, 6:00 PM Tuesday (weekday)",
    "Bedtime Mar 1, 2027, 10:00 PM Monday (weekday)",
    "Dinner Mar 1, 2027, 6:00 PM Monday (weekday)",
    "Dinner Feb 26, 2027, 6:00 PM Friday (weekday)",
    "Dinner Feb 25, 2027, 6:00 PM Thursday (weekday)",
    "Dinner Feb 24, 2027, 6:00 PM Wednesday (weekday)",
  ]
}
