import test_tabs { open_tab, wait }
import ./browsing { last_week, open_with, read }
import ./helpers { on_dates }

with test_tabs

test "a newcomer is offered the practice month" {
  tab = open_tab("/")
  expect read(tab, ".news p") == ["New here? A habit takes three real days to learn."]
  tab.click("Watch a month in minutes")
  expect tab.is_visible("Day 1 of 30")
}

test "each visit says how far along its habit is" {
  tab = open_with(
    on_dates(:meal, [-2], "09:10")
      + on_dates(:walk, [-3, -2], "08:50")
      + on_dates(:meal, [-7, -1, 0], "09:00")
  )
  tab.click("Feed")
  expect read(tab, ".news p")
    == ["Last visit: Breakfast at 9:00 AM. That's 2 of the 3 days that make a habit."]
  tab.click("Walk")
  expect read(tab, ".news p") == ["Last visit: Walk at 9:00 AM. It's a habit, seen on 3 days."]
}

test "missed visits are told until the next one" {
  tab = open_with(last_week())
  tab.close()
  wait(10h)
  later = open_tab("/")
  expect read(later, ".news p") == [
    "While you were away: Juniper hoped for a walk at 10:00 AM and dinner at 6:00 PM. All is forgiven.",
  ]
  later.click("Feed")
  expect read(later, ".news b") == ["Last visit:"]
}

test "a long absence is summed up, and the routine is forgotten" {
  open_with(last_week()).close()
  wait(24h * 70)
  tab = open_tab("/")

  // It expected three visits on each of March's 23 weekdays.
  expect read(tab, ".news p") == [
    "While you were away: Juniper hoped for 69 visits, and the last was bedtime on Mar 31 at 10:30 PM. All is forgiven.",
  ]
  expect read(tab, ".routine li").is_empty()
}
