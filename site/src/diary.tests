import test_tabs { BrowserTab, css, in_row, open_tab }
import ./browsing { open_with, practice_as, read, saved_key, wind_to, wind_to_end }
import ./helpers { last_weeks_dinners, march, on_dates }

with test_tabs

// These are so close together that many share a minute.
data Recent { care: Care, minutes_ago: Int where 1 <= it <= 3 }
type Recents = List<Recent> where 1 <= it.size <= 6

fn open_diary(visits: [Visit]) -> BrowserTab {
  tab = open_with(visits)
  tab.click(css(".diary summary"))
  tab
}

test "the diary lists visits with the newest first, and a double click only once" {
  tab = open_diary(on_dates(:walk, [0], "15:00") + on_dates(:bedtime, [-1], "00:20"))
  tab.double_click("Feed")
  expect read(tab, ".diary tbody tr") == [
    "Breakfast Mar 1, 2027, 9:00 AM Monday (weekday)",
    "Walk Feb 28, 2027, 3:00 PM Sunday (weekend)",
    "Bedtime Feb 27, 2027, 12:20 AM Friday night (weekday)",
  ]
  expect read(tab, ".diary summary") == ["Diary (3 visits)"]
}

test "a meal is breakfast from 4 AM, lunch from 11 and dinner from 4 PM" {
  friday = ["04:00", "10:59", "11:00", "15:59", "16:00"].flat_map(it => on_dates(:meal, [-2], it))
  tab = open_diary(friday + on_dates(:meal, [-1], "03:59"))
  expect read(tab, ".diary tbody tr").reversed() == [
    "Breakfast Feb 26, 2027, 4:00 AM Friday (weekday)",
    "Breakfast Feb 26, 2027, 10:59 AM Friday (weekday)",
    "Lunch Feb 26, 2027, 11:00 AM Friday (weekday)",
    "Lunch Feb 26, 2027, 3:59 PM Friday (weekday)",
    "Dinner Feb 26, 2027, 4:00 PM Friday (weekday)",
    "Dinner Feb 27, 2027, 3:59 AM Friday night (weekday)",
  ]
}

test "removing one of three dinners unlearns the habit, and Undo brings it back" {
  tab = open_diary(last_weeks_dinners())
  tab.click(in_row("Thursday (weekday)", css("button")))
  expect read(tab, ".routine li") == ["Dinner 6:00 PM a hunch, 2 of 3 days"]
  expect not tab.has_text(css(".diary"), "Thursday")
  tab.click("Undo")
  tab.reload()
  expect read(tab, ".routine li") == ["Dinner 6:00 PM seen on 3 days"]
}

test "only the latest removal can be undone" {
  tab = open_diary(last_weeks_dinners())
  for date in [24, 25] { tab.click("Remove Dinner, Feb {date}, 2027, 6:00 PM") }

  expect tab.count(css("button", text: "Undo")) == 1
  tab.click("Undo")
  expect read(tab, ".diary td:nth-child(2)") == ["Feb 26, 2027, 6:00 PM", "Feb 25, 2027, 6:00 PM"]
  expect not tab.is_visible("Undo")
}

test "removing a meal and undoing that doesn't wake a pup that was tucked in after it" {
  tab = open_diary([])
  tab.click("Feed")
  tab.click("Tuck in")
  tab.click(in_row("Breakfast", css("button")))
  tab.click("Undo")
  expect read(tab, ".story h2") == ["Juniper is tucked up in bed"]
}

test "removing any visit and undoing that leaves just what was saved before" (
  recents: Recents,
  row: u8,
) {
  tab = open_diary(recents.map(it => Visit {
    care: it.care,
    at: march(1, "09:00") - it.minutes_ago,
  }))

  // This has the page save the journal in its own spelling.
  tab.click("Feed")
  saved = tab.stored(:unsent, saved_key)
  chosen = 1 + row % tab.count(css(".diary tbody tr"))
  tab.click(css(".diary tbody tr:nth-child({chosen}) button"))
  expect tab.stored(:unsent, saved_key) != saved
  tab.click("Undo")
  expect tab.stored(:unsent, saved_key) == saved
}

test "Undo keeps another tab's care, and doesn't double a visit that was made again" {
  tab = open_diary([])
  tab.click("Feed")
  tab.click(in_row("Breakfast", css("button")))
  other = open_tab("/")
  other.click("Feed")
  other.click("Walk")
  tab.click("Undo")
  expect read(other, ".story h2, .diary summary")
    == ["Juniper is out in the meadow", "Diary (2 visits)"]
}

test "a visit logged while the clock was wrong can still be found" {
  tab = open_diary(on_dates(:meal, [20], "18:00"))
  expect read(tab, ".diary tbody tr").size == 1 and read(tab, ".care.meal small") == ["not yet"]
}

test "an empty diary says what it's for" {
  expect open_diary([]).has_text(css(".diary"), "will be listed here")
}

test "the practice diary opens by keyboard, counts the month's days from 4 AM, and has no Remove" {
  tab = open_diary(on_dates(:walk, [0], "15:00"))
  (own, saved) = (read(tab, ".diary"), tab.stored(:unsent, saved_key))
  for button in ["Practice month", "Just me", "Feed"] { tab.click(button) }
  for _ in 0..4 { tab.click("+1 day") }
  for _ in 0..19 { tab.click("+1 hour") }

  tab.click("Tuck in")
  expect read(tab, ".diary tbody tr") == []
  tab.press_in(css(".diary summary"), "enter")
  expect read(tab, ".diary th") == ["Visit", "When", "Counts as"]
  expect read(tab, ".diary tbody tr") == [
    "Bedtime Day 5, 1:00 AM Friday night (weekday)",
    "Breakfast Day 1, 6:00 AM Monday (weekday)",
  ]
  expect tab.count(css(".diary tbody button")) == 0

  tab.click("My pup")
  tab.click(css(".diary summary"))
  expect read(tab, ".diary") == own and tab.stored(:unsent, saved_key) == saved
}

test "the practice diary follows the clock either way, to the minute" {
  tab = practice_as("Just me")
  for button in [css(".diary summary"), "+1 day", "Feed"] { tab.click(button) }

  wind_to(tab, 1, "06:00")
  expect read(tab, ".diary summary") == ["Diary (0 visits)"]
  tab.click("Night owl")
  tab.press("escape")
  tab.click("+1 day")
  expect read(tab, ".diary summary, .diary tbody tr")
    == ["Diary (1 visit)", "Breakfast Day 2, 6:00 AM Tuesday (weekday)"]
  wind_to(tab, 2, "05:59")
  expect read(tab, ".diary summary") == ["Diary (0 visits)"]
}

test "the practice diary has both people's visits, with the newest first even within a minute" {
  tab = practice_as("Nine to five")
  wind_to(tab, 2, "06:00")
  for button in [css(".diary summary"), "Tuck in", "Feed", "Walk"] { tab.click(button) }

  expect read(tab, ".diary td:first-child")
    == ["Walk", "Breakfast", "Bedtime", "Bedtime", "Dinner", "Walk", "Breakfast"]
}

test "a whole month can be paged by keyboard, and the next month shows its newest visits" {
  tab = practice_as("Nine to five")
  wind_to_end(tab)
  tab.press_in(css(".diary summary"), "enter")
  expect read(tab, ".diary summary") == ["Diary (120 visits)"]
  for _ in 0..11 { tab.press_in("Next page", "enter") }

  expect read(tab, ".diary tbody tr")[9].starts_with("Breakfast Day 1,")
  tab.click("New job")
  wind_to_end(tab)
  expect read(tab, ".diary tbody tr")[0].starts_with("Bedtime Day 30,")
}
