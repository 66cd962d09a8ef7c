// Time away has the same effect whether the page was open or closed.
import test_tabs { BrowserTab, css, open_blank_tab, open_tab, wait }
import ./browsing {
  calm_key, open_in, open_later, open_with, read, save_mark, save_weekend, saved_key, week_key,
}
import ./helpers { last_weeks_routine, march, on_dates }
import ./journal { Care, Visit }

with test_tabs

// Some care on each of the last few days. It's due at about when the person leaves, so that even a
// short absence has a wait that starts or ends in it.
data Daily { care: Care, due_in: Int where -60 <= it <= 120, fewer_days: Int where 0 <= it <= 12 }
type Dailies = List<Daily> where it.size <= 3

data Absence {
  days_in: Int where 0 <= it < 7,
  minutes_in: Int where 0 <= it < 1440,
  minutes: Int where 1 <= it <= 90,
  seconds: Int where 0 <= it < 60,
  parting_care: Care?,
  is_petted: Bool,
  is_hidden: Bool,
}

// A page's words, the hand of its clock and the darkness of its sky.
fn shown_in(tab: BrowserTab) -> (Text, Text, List<Text?>) {
  drawn: List<Text?> = [
    tab.attribute(css(".hand"), "transform"),
    tab.attribute(css(".night-sky"), "opacity"),
  ]
  expect drawn.all(it => it is not none)
  (tab.title(), tab.screen(), drawn)
}

// Opens a new browser on what was saved before an absence.
fn reopen(saved: Text?, saved_week: Text?, saved_calm: Text?, zone: Str = "UTC") -> BrowserTab {
  tab = open_blank_tab(browser: "closed")
  tab.set_time_zone(zone)
  tab.visit("/")
  tab.store(:unsent, saved_key, saved else panic("nothing was saved"))
  tab.store(:unsent, week_key, saved_week)
  tab.store(:unsent, calm_key, saved_calm)
  tab.reload()
  tab
}

// Leaves the page open for a while, and compares it with one that was closed for that long.
fn expect_same_after(away: Duration, left_open: BrowserTab, zone: Str = "UTC") {
  saved = left_open.stored(:unsent, saved_key)
  saved_week = left_open.stored(:unsent, week_key)
  saved_calm = left_open.stored(:unsent, calm_key)
  wait(away)
  reopened = reopen(saved, saved_week, saved_calm, zone: zone)
  expect shown_in(left_open) == shown_in(reopened)
  expect left_open.stored(:unsent, saved_key) == saved
  expect reopened.stored(:unsent, saved_key) == saved
  expect [left_open, reopened].all(tab => tab.stored(:unsent, week_key) == saved_week)
  expect [left_open, reopened].all(tab => tab.stored(:unsent, calm_key) == saved_calm)
  reopened.close()
}

test "an open page matches a reopened one, whatever the routine and whenever you leave" (
  dailies: Dailies,
  absence: Absence,
) {
  set_time_limit(240s)
  leaves = march(1 + absence.days_in, "09:00") + absence.minutes_in
  visits = dailies.flat_map(it => List.filled_by(14 - it.fewer_days, i => Visit {
    care: it.care,
    at: leaves + it.due_in - 1440 * (i + 1),
  }))

  tab = open_later(visits, leaves)
  if absence.parting_care is some(care) { tab.click(["Feed", "Walk", "Tuck in"][Int(care)]) }
  if absence.is_petted { tab.click("Pet Juniper") }
  if absence.is_hidden { tab.hide() }
  expect_same_after(1m * absence.minutes + 1s * absence.seconds, tab)
}

test "time away has the same effect whether the page was open or closed" {
  set_time_limit(960s)
  away = each(1h, 8h + 55m, 57h)
  left_open = open_with(last_weeks_routine(), browser: "open")
  closed = open_with(last_weeks_routine(), browser: "closed")
  left_open.click("Feed")
  closed.click("Feed")
  saved = left_open.stored(:unsent, saved_key)
  closed.close()

  wait(away)
  reopened = open_tab("/", browser: "closed")
  expect reopened.screen() == left_open.screen()
  expect left_open.stored(:unsent, saved_key) == saved
    and reopened.stored(:unsent, saved_key) == saved
}

test "they match as the date turns, the weekend starts and ends, and a habit is forgotten" {
  set_time_limit(240s)
  (date, time, headline) = each(
    (4, "23:59", "Juniper is napping by the stove"),
    (6, "03:59", "Juniper is playing on the rug"),
    (8, "03:59", "Juniper is napping by the stove"),
    (37, "03:59", "Juniper is playing on the rug"),
  )
  tab = open_later(on_dates(:meal, [1, 2, 3], "18:00"), march(date, time))
  expect_same_after(1m, tab)
  expect read(tab, ".story h2") == [headline]
}

test "they match as a mark begins and ends, and as a new weekend first comes round" {
  set_time_limit(240s)
  (date, headline, shown) = each(
    (9, "Juniper is playing on the rug", "Weekends"),
    (11, "Juniper is napping by the stove", "Weekdays"),
    (12, "Juniper is playing on the rug", "Weekends"),
  )
  tab = open_later(on_dates(:meal, [1, 2, 3], "18:00"), march(date, "03:59"))
  save_mark(tab, "2027-03-09", "2027-03-10", "Weekend")
  save_weekend(tab, ["Friday"], "From today on")
  expect read(tab, ".routine [aria-selected=true]") != [shown]
  expect_same_after(1m, tab)
  expect read(tab, ".story h2, .routine [aria-selected=true]") == [headline, shown]
}

test "they match at each minute of a howl and the wait that follows it" {
  set_time_limit(240s)
  tab = open_later(last_weeks_routine(), march(1, "17:48"))
  for _ in 0..14 { expect_same_after(1m, tab) }
}

test "they match at each minute of a calm, and once it's over" {
  set_time_limit(240s)
  tab = open_later(last_weeks_routine(), march(1, "17:50"))
  tab.click("Pet Juniper")
  for _ in 0..11 {
    expect_same_after(1m, tab)
    expect tab.is_visible("Juniper is waiting at the door")
  }
}

test "they match when the clocks go back to before the last visit, and as they catch up" {
  set_time_limit(240s)

  // On November 7, which is 251 days on, Chicago goes from 2 AM back to 1 AM. This waits for 1:55.
  zone = "America/Chicago"
  open_in(zone).close()
  wait(24h * 251 - 2h - 5m)
  tab = open_in(zone)
  tab.click("Feed")
  expect_same_after(5m, tab, zone: zone)
  expect tab.is_visible("Juniper is playing on the rug")
  expect_same_after(55m, tab, zone: zone)
  expect tab.is_visible("Juniper is wolfing it down")
}

test "they match if the pup was fed from another tab meanwhile" {
  set_time_limit(240s)
  tab = open_later(last_weeks_routine(), march(1, "17:40"))
  wait(5m)
  open_tab("/").click("Feed")
  expect_same_after(10m, tab)
  expect tab.is_visible("Juniper is playing on the rug")
}
