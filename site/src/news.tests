import test_tabs { open_tab, wait }
import ./browsing { open_later, open_with, read }
import ./helpers { last_weeks_routine, march, on_dates, ten_weekdays }

with test_tabs

test "a newcomer is offered the practice month" {
  tab = open_tab("/")
  expect read(tab, ".news p") == ["New here? A habit takes three real days to learn."]
  tab.click("Watch a month in minutes")
  expect tab.is_visible("Day 1 of 30")
}

test "each visit says how far along its habit is" {
  tab = open_with(
    on_dates(:meal, [-2], "09:10")
      + on_dates(:walk, [-3, -2], "08:50")
      + on_dates(:meal, [-7, -1, 0], "09:00")
  )
  tab.click("Feed")
  expect read(tab, ".news p")
    == ["Last visit: Breakfast at 9:00 AM. That's 2 of the 3 days that make a habit."]
  tab.click("Walk")
  expect read(tab, ".news p") == ["Last visit: Walk at 9:00 AM. It's a habit, seen on 3 days."]
}

test "a weekly walk isn't called a habit, unless it will still be one next time" {
  (first, lesson, next_noon) = each(
    (
      -13,
      "That's 3 days, but the oldest will be forgotten before next time.",
      "napping by the stove",
    ),
    (-12, "It's a habit, seen on 3 days.", "waiting at the door"),
  )
  visits = on_dates(:meal, ten_weekdays, "18:00") + on_dates(:walk, [first, -6], "12:00")
  tab = open_later(visits, march(1, "12:00"))
  tab.click("Walk")
  expect read(tab, ".news p") == ["Last visit: Walk at 12:00 PM. {lesson}"]
  expect read(tab, ".habits li")[0] == "Walk 12:00 PM seen on 3 days"
  tab.close()
  wait(24h)
  expect open_tab("/").is_visible("Juniper is {next_noon}")
}

test "missed visits are told until the next one" {
  tab = open_with(last_weeks_routine())
  tab.close()
  wait(10h)
  later = open_tab("/")
  expect read(later, ".news p") == [
    "While you were away: Juniper hoped for a walk at 10:00 AM and dinner at 6:00 PM. All is forgiven.",
  ]
  later.click("Feed")
  expect read(later, ".news b") == ["Last visit:"]
}

test "three missed visits are each named, and a fourth has them summed up" {
  tab = open_later(last_weeks_routine(), march(2, "10:45"))
  expect read(tab, ".news p") == [
    "While you were away: Juniper hoped for a walk on Monday at 10:00 AM, dinner on Monday at 6:00 PM, and bedtime on Monday at 10:30 PM. All is forgiven.",
  ]
  wait(1m)
  expect read(tab, ".news p") == [
    "While you were away: Juniper hoped for 4 visits, and the last was a walk at 10:00 AM. All is forgiven.",
  ]
}

test "a long absence is summed up, and the routine is forgotten" {
  open_with(last_weeks_routine()).close()
  wait(24h * 70)
  tab = open_tab("/")

  // It expected three visits on each of March's 23 weekdays.
  expect read(tab, ".news p") == [
    "While you were away: Juniper hoped for 69 visits, and the last was bedtime on Mar 31 at 10:30 PM. All is forgiven.",
  ]
  expect read(tab, ".routine li").is_empty()
}
