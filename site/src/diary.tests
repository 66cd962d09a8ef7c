import test_tabs { BrowserTab, css, in_row, open_tab }
import ./browsing { last_wednesday_to_friday, open_with, read, saved_key }
import ./helpers { march, on_dates }

with test_tabs

// These are so close together that many share a minute.
data Recent { care: Care, minutes_ago: Int where 1 <= it <= 3 }
type Recents = List<Recent> where 1 <= it.size <= 6

fn open_diary(visits: [Visit]) -> BrowserTab {
  tab = open_with(visits)
  tab.click(css(".diary summary"))
  tab
}

test "the diary lists visits with the newest first, and a double click only once" {
  tab = open_diary(on_dates(:walk, [0], "15:00") + on_dates(:bedtime, [-1], "00:20"))
  tab.double_click("Feed")
  expect read(tab, ".diary tbody tr") == [
    "Breakfast Mar 1, 2027, 9:00 AM Monday (weekday)",
    "Walk Feb 28, 2027, 3:00 PM Sunday (weekend)",
    "Bedtime Feb 27, 2027, 12:20 AM Friday night (weekday)",
  ]
  expect read(tab, ".diary summary") == ["Diary (3 visits)"]
}

test "removing one of three dinners unlearns the habit, and Undo brings it back" {
  tab = open_diary(on_dates(:meal, last_wednesday_to_friday, "18:00"))
  tab.click(in_row("Thursday (weekday)", css("button")))
  expect read(tab, ".routine li") == ["Dinner 6:00 PM a hunch, 2 of 3 days"]
  expect not tab.has_text(css(".diary"), "Thursday")
  tab.click("Undo")
  tab.reload()
  expect read(tab, ".routine li") == ["Dinner 6:00 PM seen on 3 days"]
}

test "removing a meal and undoing that doesn't wake a pup that was tucked in after it" {
  tab = open_diary([])
  tab.click("Feed")
  tab.click("Tuck in")
  tab.click(in_row("Breakfast", css("button")))
  tab.click("Undo")
  expect read(tab, ".story h2") == ["Juniper is tucked up in bed"]
}

test "removing any visit and undoing that leaves just what was saved before" (
  recents: Recents,
  row: u8,
) {
  tab = open_diary(recents.map(it => Visit {
    care: it.care,
    at: march(1, "09:00") - it.minutes_ago,
  }))

  // This has the page save the journal in its own spelling.
  tab.click("Feed")
  saved = tab.stored(:unsent, saved_key)
  chosen = 1 + row % tab.count(css(".diary tbody tr"))
  tab.click(css(".diary tbody tr:nth-child({chosen}) button"))
  expect tab.stored(:unsent, saved_key) != saved
  tab.click("Undo")
  expect tab.stored(:unsent, saved_key) == saved
}

test "Undo keeps another tab's care, and doesn't double a visit that was made again" {
  tab = open_diary([])
  tab.click("Feed")
  tab.click(in_row("Breakfast", css("button")))
  other = open_tab("/")
  other.click("Feed")
  other.click("Walk")
  tab.click("Undo")
  expect read(other, ".story h2, .diary summary")
    == ["Juniper is out in the meadow", "Diary (2 visits)"]
}

test "a visit logged while the clock was wrong can still be found" {
  tab = open_diary(on_dates(:meal, [20], "18:00"))
  expect read(tab, ".diary tbody tr").size == 1 and read(tab, ".care.meal small") == ["not yet"]
}

test "an empty diary says what it's for" {
  expect open_diary([]).has_text(css(".diary"), "will be listed here")
}
