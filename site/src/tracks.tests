import test_tabs { css, open_tab }
import ./browsing { open_with, practice_as, read }
import ./helpers { last_week, on_dates }

with test_tabs

test "a visit is a dot at its day and time, and a band starts on the day after the third" {
  tab = open_with(last_week(:walk, "10:00") + on_dates(:bedtime, [0], "01:00"))
  expect read(tab, ".column-date")[..7] == ["24", "25", "26", "27", "28", "1", "2"]
  expect tab.count(css(`.print.walk[cy="25%"]`)) == 3

  // One o'clock on Sunday morning is near the foot of Saturday's column, which is the fourth.
  expect tab.count(css(`.print.bedtime[cx="11.67%"][cy="87.5%"]`)) == 1
  expect tab.count(css(`.weekend[x="10.00%"], .weekend[x="13.33%"]`)) == 2

  // Only Monday, in the sixth column, has a band.
  expect tab.attribute(css(".band"), "x") == "16.67%"
  expect tab.attribute(css(".band.walk"), "y") == "21.875%"
}

test "the chart keeps to the last 30 days" {
  tab = open_with(on_dates(:meal, [-29, -28, 0], "18:00"))
  expect tab.count(css(".print")) == 2 and read(tab, ".column-date").last() == "1"
}

test "a new pup's chart starts today" {
  tab = open_tab("/")
  expect tab.count(css(".print")) == 0 and read(tab, ".column-date").first() == "1"
  tab.click("Walk")
  expect tab.attribute(css(".print.walk"), "cx") == "1.67%"
}

test "the chart gives each column's day of the week, and each month under its own columns" {
  tab = open_with(on_dates(:bedtime, [-27], "01:00"))

  // That was the night of Sunday, January 31, so the last column is Monday, March 1.
  expect read(tab, ".column-day")[..8] == ["Su", "Mo", "Tu", "We", "Th", "Fr", "Sa", "Su"]
  expect read(tab, ".month") == ["Jan", "Feb", "Mar"]
  expect ["1.67%", "50.00%", "98.33%"].flat_map(x => read(tab, ".month[x=\"{x}\"]"))
    == ["Jan", "Feb", "Mar"]
  expect tab.count(css(`.new-month[x1="3.33%"], .new-month[x1="96.67%"]`)) == 2
}

test "the practice chart gives the days of the week, and no month" {
  tab = practice_as("Just me")
  expect read(tab, ".column-day, .column-date")[..4] == ["Mo", "1", "Tu", "2"]
  expect read(tab, ".month") == []
}
