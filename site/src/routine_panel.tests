import test_tabs { css, open_tab, wait }
import ./browsing { open_with, read }
import ./helpers { last_week, last_weeks_dinners, last_weeks_routine, on_dates }

with test_tabs

test "a third meal turns a hunch into a habit, at the average time" {
  tab = open_with(on_dates(:meal, [-3, -2], "08:30"))
  expect read(tab, ".hunches li") == ["Breakfast 8:30 AM a hunch, 2 of 3 days"]
  expect tab.count(css(".dial .hunch")) == 1 and tab.count(css(".dial .habit, .dial .nap")) == 0
  tab.click("Feed")
  expect read(tab, ".routine li") == ["Breakfast 8:40 AM seen on 3 days"]
  expect tab.count(css(".dial .hunch")) == 0 and tab.count(css(".dial .habit")) == 1
}

test "weekends have a clock of their own" {
  tab = open_with(last_weeks_routine() + on_dates(:meal, [-7, -1, 0], "12:30"))
  expect read(tab, ".routine li") == [
    "Walk 10:00 AM seen on 3 days",
    "Dinner 6:00 PM seen on 3 days",
    "Bedtime 10:30 PM seen on 3 days",
  ]
  expect tab.count(css(".dial .dot")) == 9 and tab.count(css(".hand.faint")) == 0
  tab.click("Weekends")
  expect read(tab, ".routine li") == ["Lunch 12:30 PM seen on 3 days"]
  expect tab.count(css(".dial .dot")) == 3 and tab.count(css(".hand.faint")) == 1
}

// Forty-five minutes is 11.25 degrees, whose sine is 0.1951 and whose cosine is 0.9808.
test "six in the evening is drawn on the left, with a nap round the rest of the clock" {
  tab = open_with(last_weeks_dinners())
  expect tab.attribute(css(".dial .habit.meal"), "d") == "M68.6 226.1 A134 134 0 0 1 68.6 173.9"
  expect tab.attribute(css(".dial .nap"), "d") == "M46.0 169.4 A157 157 0 1 1 46.0 230.6"
  expect tab.attribute(css(".dial .howl"), "y") == "203.4"
  expect tab.count(css(`.dial .dot[cy="200.0"]`)) == 3
}

test "a midnight habit is one arc across the top" {
  tab = open_with(on_dates(:bedtime, [-5, -4], "23:55") + on_dates(:bedtime, [-2], "00:10"))
  expect read(tab, ".routine li") == ["Bedtime 12:00 AM seen on 3 days"]
  expect tab.attribute(css(".dial .habit"), "d") == "M184.8 123.5 A78 78 0 0 1 215.2 123.5"
  expect tab.count(css(".dial .howl")) == 0
}

test "there's no nap between waits that overlap" {
  tab = open_with(last_weeks_routine() + last_week(:walk, "18:00"))
  expect tab.count(css(".dial .habit")) == 4 and tab.count(css(".dial .nap")) == 3
}

test "an empty clock says what to do, and still tells the time" {
  tab = open_tab("/")
  expect tab.has_text(css(".nothing"), "on three weekdays")
  wait(30m)
  expect read(tab, ".dial .time, .dial .day") == ["9:30 AM", "Monday"]
  expect tab.attribute(css(".hand"), "transform") == "rotate(142.5 200 200)"
  wait(15h)
  expect read(tab, ".dial .time, .dial .day") == ["12:30 AM", "Monday night"]
}

test "the four best hunches of this kind of day are listed, the strongest and latest first" {
  tab = open_with(
    on_dates(:walk, [-6, -5], "15:00")
      + on_dates(:meal, [-5], "07:00")
      + on_dates(:meal, [-4], "12:00")
      + on_dates(:meal, [-3], "19:00")
      + on_dates(:bedtime, [-2], "23:00")
      + on_dates(:meal, [-1, 0], "10:00")
  )
  expect read(tab, ".hunches b") == ["Walk", "Bedtime", "Dinner", "Lunch"]
  expect tab.count(css(".dial .hunch")) == 5
}

test "the clock turns to weekends on Saturday, and back on Monday" {
  tab = open_tab("/")
  tab.click("Practice month")
  for expected in [
    "Weekdays", "Weekdays", "Weekdays", "Weekdays", "Weekends", "Weekends", "Weekdays",
  ] {
    tab.click("+1 day")
    expect read(tab, ".routine [aria-selected=true]") == [expected]
  }
}
