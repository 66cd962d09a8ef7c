import test_tabs { BrowserTab, css, open_tab, wait }
import ./browsing {
  mark_in, marks_in, open_later, open_my_week, press_start_over, read, save_mark, save_weekend,
  saved_key, story_in, tick_only, ticked_in, week_in, wind_to,
}
import ./helpers { last_weeks_dinners, march, on_dates }
import ./journal { Visit }

with test_tabs

// From February 15 to March 1, these are at 10 on Tuesdays and Wednesdays, and otherwise at 6:30.
fn breakfasts() -> List<Visit> {
  late = [-12, -11, -5, -4]
  on_dates(:meal, late, "10:00")
    + on_dates(:meal, List.filled_by(15, i => i - 13).filter(date => not late.has(date)), "06:30")
}

// What's listed under Weekdays and under Weekends.
fn learned_in(tab: BrowserTab) -> (List<Text>, List<Text>) {
  tab.click("Weekends")
  weekends = read(tab, ".routine li")
  tab.click("Weekdays")
  (read(tab, ".routine li"), weekends)
}

// The dates of the chart's shaded columns.
fn shaded_in(tab: BrowserTab) -> List<Text> {
  dates = read(tab, ".column-date")
  List
    .filled_by(30, column => column)
    .filter(column => tab.count(css(".weekend[x=\"{(F64(column) / 0.3).to_fixed(2)}%\"]")) == 1)
    .map(column => dates[column])
}

fn outcome_in(tab: BrowserTab) -> Text { read(tab, "dialog [role=status]").join("") }

test "a weekend for all days changes what the same breakfasts taught, and can be changed back" {
  set_time_limit(240s)
  tab = open_later(breakfasts(), march(1, "09:55"))
  howling = read(tab, "main")
  expect tab.is_visible("Juniper is howling at the door")
  save_weekend(tab, ["Tuesday", "Wednesday"], "For all days")
  expect story_in(tab)
    == "Juniper is napping by the stove. You're usually away now. Next it expects breakfast, on Tuesday at 10:00 AM."
  expect learned_in(tab)
    == (["Breakfast 6:30 AM seen on 11 days"], ["Breakfast 10:00 AM seen on 4 days"])
  expect read(tab, ".routine .week") == ["The usual weekend is Tuesday and Wednesday."]
  expect shaded_in(tab) == ["16", "17", "23", "24", "2", "3", "9", "10", "16"]

  // Only the fourth late breakfast, which is in the tenth column, was expected.
  expect tab.attribute(css(`.band[y="21.875%"]`), "x") == "30.00%"

  save_weekend(tab, ["Saturday", "Sunday"], "For all days")
  expect read(tab, "main") == howling
}

test "weekends from today on leave the earlier days as they were, also after a reload" {
  set_time_limit(240s)
  first = open_later(breakfasts(), march(1, "09:55"))
  save_weekend(first, ["Tuesday", "Wednesday"], "From today on")
  expect learned_in(first)
    == (
      ["Breakfast 6:30 AM seen on 7 days", "Breakfast 10:00 AM seen on 4 days"],
      ["Breakfast 6:30 AM seen on 4 days"],
    )
  first.close()

  wait(24h)
  second = open_tab("/")
  expect second.is_visible("Juniper is napping by the stove")
  second.close()

  wait(24h * 6)
  third = open_tab("/")
  save_weekend(third, ["Friday", "Saturday"], "From today on")
  if each(false, true) { third.reload() }
  expect shaded_in(third) == ["20", "21", "27", "28", "2", "3", "12", "13"]
  open_my_week(third)
  expect ticked_in(third) == ["Friday", "Saturday"]
}

test "it opens on the weekend in force, and closing it without saving changes nothing" {
  tab = open_tab("/")
  for _ in 0..2 {
    open_my_week(tab)
    expect ticked_in(tab) == ["Saturday", "Sunday"] and tab.is_checked("From today on")
    tick_only(tab, ["Monday"])
    tab.click("For all days")
    if each(true, false) { tab.click("Close") } else { tab.press("escape") }
    expect tab.count(css("dialog")) == 0 and tab.stored_keys(:unsent).is_empty()
  }
}

test "an open My week follows another tab's weekend, but its visits leave the ticks alone" {
  (first, second) = (open_tab("/"), open_tab("/"))
  open_my_week(first)
  tick_only(first, ["Monday"])
  second.click("Feed")
  expect ticked_in(first) == ["Monday"]
  save_weekend(second, ["Friday"], "For all days")
  expect ticked_in(first) == ["Friday"] and week_in(first) == "The usual weekend is Friday."
  first.click("Save")
  press_start_over(second)
  expect ticked_in(first) == ["Saturday", "Sunday"]
    and not first.has_text(css("dialog"), "is Friday")
}

test "no days and all seven are refused with the reason, but six or two apart are saved" {
  tab = open_tab("/")
  open_my_week(tab)
  six: List<Text> = ["Monday", "Tuesday", "Wednesday", "Thursday", "Friday", "Saturday"]
  tick_only(tab, [])
  tab.click("Save")
  expect outcome_in(tab) == "Tick at least one day for your weekend."
  tick_only(tab, six + ["Sunday"])
  expect outcome_in(tab) == ""
  tab.click("Save")
  expect outcome_in(tab) == "Leave at least one day unticked, to be a weekday."
  expect tab.stored_keys(:unsent).is_empty()

  tick_only(tab, six)
  tab.click("Save")
  expect shaded_in(tab).size == 26
  tick_only(tab, ["Friday", "Monday"])
  tab.click("Save")
  expect outcome_in(tab) == "Your weekend is Monday and Friday, from today on."
}

test "today is the pup's day at the moment of saving" {
  tab = open_later(on_dates(:meal, [1], "18:00"), march(2, "03:59"))
  open_my_week(tab)
  tick_only(tab, ["Monday"])
  (pause, first_shaded) = each((0s, "1"), (1m, "8"))
  wait(pause)
  tab.click("Save")
  expect shaded_in(tab)[0] == first_shaded
}

test "practice ignores my week, has no My week, and leaves mine as it was" {
  tab = open_tab("/")
  save_weekend(tab, ["Friday"], each("From today on", "For all days"))
  own = read(tab, "main")
  for button in ["Practice month", "Nine to five", css(".diary summary")] { tab.click(button) }

  wind_to(tab, 5, "12:00")
  expect read(tab, ".diary td:last-child")[0] == "Friday (weekday)"
  expect tab.count(css(`[aria-label^="More about"]`)) == 0
  for button in ["Midweek off", "My pup"] { tab.click(button) }

  expect read(tab, "main") == own
  expect read(tab, ".routine .week") == ["The usual weekend is Friday."]
}

fn counts_as_in(tab: BrowserTab) -> List<Text> { read(tab, ".diary td:nth-child(3)") }

test "marking one of three dinners' days makes two hunches, until the mark is removed" {
  set_time_limit(240s)
  tab = open_later(last_weeks_dinners(), march(1, "17:55"))
  tab.click(css(".diary summary"))
  (howling, saved) = (read(tab, "main"), tab.stored(:unsent, saved_key))
  expect tab.is_visible("Juniper is howling at the door")
  save_mark(tab, "2027-02-25", "2027-02-25", "Weekend")
  expect tab.is_visible("Juniper is playing on the rug")
  expect learned_in(tab)
    == (["Dinner 6:00 PM a hunch, 2 of 3 days"], ["Dinner 6:00 PM a hunch, 1 of 3 days"])
  expect tab.count(css(".dial .dot")) == 2 and tab.count(css(".band")) == 0
  expect counts_as_in(tab) == ["Friday (weekday)", "Thursday (weekend)", "Wednesday (weekday)"]

  open_my_week(tab)
  for button in ["Remove Feb 25, 2027", "Close"] { tab.click(button) }

  expect read(tab, "main") == howling and tab.stored(:unsent, saved_key) == saved
}

test "on holiday it plays and misses nothing, and it howls on the first day back" {
  tab = open_later(last_weeks_dinners(), march(1, "17:55"))
  save_mark(tab, "2027-03-01", "2027-03-12", "Weekend")
  expect story_in(tab)
    == "Juniper is playing on the rug. Next it expects dinner, on Mar 15 at 6:00 PM."
  expect read(tab, ".routine [aria-selected=true], .routine .week")
    == ["Weekends", "The usual weekend is Saturday and Sunday. Today is marked as Weekend."]
  tab.close()

  wait(24h * 14)
  back = open_tab("/")
  expect back.is_visible("Juniper is howling at the door")
  expect read(back, ".routine .week, .news b")
    == ["Last visit:", "The usual weekend is Saturday and Sunday."]
}

test "the clock turns with today's mark, even after a look at the other tab" {
  tab = open_tab("/")
  tab.click("Weekends")
  for (kind, shown) in [("Weekend", "Weekends"), ("Weekday", "Weekdays")] {
    save_mark(tab, "2027-03-01", "2027-03-01", kind)
    expect read(tab, ".routine [aria-selected=true], .week b")
      == [shown, "Today is marked as {kind}."]
  }
}

test "marks are split, removed and joined as rows, and outlast a change of weekend" {
  tab = open_tab("/")
  open_my_week(tab)
  expect tab.is_visible("No dates are marked.")
  mark_in(tab, "2027-03-08", "2027-03-12", "Weekend")
  mark_in(tab, "2027-03-10", "2027-03-10", "Weekday")
  two: List<Text> = ["Mar 8 to Mar 9, 2027 Weekend", "Mar 11 to Mar 12, 2027 Weekend"]
  expect marks_in(tab) == [two[0], "Mar 10, 2027 Weekday", two[1]]
  expect outcome_in(tab) == "Marked Mar 10, 2027 as Weekday."

  tab.click("Remove Mar 10, 2027")
  expect marks_in(tab) == two and not shaded_in(tab).has("10") and outcome_in(tab) == ""
  tick_only(tab, ["Wednesday"])
  for button in ["For all days", "Save"] { tab.click(button) }

  expect marks_in(tab) == two and shaded_in(tab) == ["3", "8", "9", "10", "11", "12", "17", "24"]
  mark_in(tab, "2027-03-10", "2027-03-10", "Weekend")
  expect marks_in(tab) == ["Mar 8 to Mar 12, 2027 Weekend"]
}

test "a missing, backward or distant date is refused with the reason" {
  tab = open_tab("/")
  open_my_week(tab)
  for (first, last, reason) in [
    ("", "2027-03-08", "Give both a first and a last date."),
    ("2027-03-08", "", "Give both a first and a last date."),
    ("2027-03-12", "2027-03-08", "The last date can't be before the first."),
    ("2028-03-01", "2028-03-01", "Dates can't be more than 365 days from today."),
    ("2026-02-28", "2027-03-01", "Dates can't be more than 365 days from today."),
    ("0001-01-01", "9999-12-31", "Dates can't be more than 365 days from today."),
  ] {
    mark_in(tab, first, last, "Weekend")
    expect outcome_in(tab) == reason and tab.stored_keys(:unsent).is_empty()
  }

  mark_in(tab, "2028-02-29", "2028-02-29", "Weekend")
  mark_in(tab, "2026-03-01", "2027-01-02", "Weekday")
  expect marks_in(tab) == ["Mar 1, 2026 to Jan 2, 2027 Weekday", "Feb 29, 2028 Weekend"]
}

test "a mark that's over a year old can still be removed" {
  first = open_tab("/")
  save_mark(first, "2026-03-01", "2026-03-02", "Weekend")
  first.close()
  wait(24h * 30)
  tab = open_tab("/")
  open_my_week(tab)
  tab.click("Remove Mar 1 to Mar 2, 2026")
  expect marks_in(tab) == []
}

test "a mark covers the pup's day, from 4 AM to 4 AM, and so does today" {
  nights =
    on_dates(:meal, [-5], "23:50") + on_dates(:meal, [-3], "00:10") + on_dates(:meal, [-2], "00:00")
  tab = open_later(nights, march(2, "01:00"))
  tab.click(css(".diary summary"))
  save_mark(tab, "2027-02-26", "2027-02-26", "Weekend")
  expect learned_in(tab) == (["Dinner 12:00 AM seen on 3 days"], [])
  save_mark(tab, "2027-02-24", "2027-02-24", "Weekend")
  expect learned_in(tab)
    == (["Dinner 11:55 PM a hunch, 2 of 3 days"], ["Dinner 12:10 AM a hunch, 1 of 3 days"])
  expect counts_as_in(tab)[1] == "Wednesday night (weekend)"

  open_my_week(tab)
  expect tab.value("First date") == "2027-03-01" and tab.value("Last date") == "2027-03-01"
  tab.click("Close")
  save_weekend(tab, ["Monday"], "From today on")
  expect shaded_in(tab)[..5] == ["24", "26", "27", "28", "1"]
}

test "My week works by keyboard alone" {
  tab = open_tab("/")
  tab.press_in("More about Juniper", "enter")
  for key in ["down", "enter", "space", "enter"] { tab.press(key) }

  expect outcome_in(tab) == "Your weekend is Monday, Saturday, and Sunday, from today on."
  tab.press_in("From today on", "down")
  expect tab.is_checked("For all days")
  tab.press_in("Weekend", "down")
  for key in ["tab", "enter"] { tab.press(key) }

  expect marks_in(tab) == ["Mar 1, 2027 Weekday"]
  tab.press_in("Remove Mar 1, 2027", "enter")
  expect marks_in(tab) == [] and tab.count(css("dialog :focus")) == 1
  tab.press("escape")
  expect tab.is_focused("More about Juniper")
}

test "My week fits a small phone, with more marks than fit on a page" {
  set_time_limit(240s)
  tab = open_tab("/")
  tab.resize(340, 700)
  open_my_week(tab)
  mark_in(tab, "2026-12-20", "2027-03-30", "Weekend")
  for date in 10..20 by 2 { mark_in(tab, "2027-03-{date}", "2027-03-{date}", "Weekday") }

  expect marks_in(tab).size == 10
  expect not tab.overflows_horizontally(css("html, dialog, dialog form, .marks div"))
  tab.click("Next page")
  expect marks_in(tab) == ["Mar 19 to Mar 30, 2027 Weekend"]
  tab.click("Remove Mar 19 to Mar 30, 2027")
  expect marks_in(tab).size == 10
}
