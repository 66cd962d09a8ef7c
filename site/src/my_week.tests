import test_tabs { BrowserTab, css, open_tab, wait }
import ./browsing {
  open_later, open_my_week, open_with, read, save_weekend, story_in, tick_only, ticked_in,
}
import ./helpers { march, on_dates }
import ./journal { Visit }

with test_tabs

// From February 15 to March 1, these are at 10 on Tuesdays and Wednesdays, and otherwise at 6:30.
fn breakfasts() -> List<Visit> {
  late = [-12, -11, -5, -4]
  on_dates(:meal, late, "10:00")
    + on_dates(:meal, List.filled_by(15, i => i - 13).filter(date => not late.has(date)), "06:30")
}

// What's listed under Weekdays and under Weekends.
fn learned_in(tab: BrowserTab) -> (List<Text>, List<Text>) {
  tab.click("Weekends")
  weekends = read(tab, ".routine li")
  tab.click("Weekdays")
  (read(tab, ".routine li"), weekends)
}

// The dates of the chart's shaded columns.
fn shaded_in(tab: BrowserTab) -> List<Text> {
  dates = read(tab, ".column-date")
  List
    .filled_by(30, column => column)
    .filter(column => tab.count(css(".weekend[x=\"{(F64(column) / 0.3).to_fixed(2)}%\"]")) == 1)
    .map(column => dates[column])
}

fn outcome_in(tab: BrowserTab) -> Text { read(tab, "dialog [role=status]").join("") }

test "a weekend for all days changes what the same breakfasts taught, and can be changed back" {
  tab = open_later(breakfasts(), march(1, "09:55"))
  howling = read(tab, "main")
  expect tab.is_visible("Juniper is howling at the door")
  save_weekend(tab, ["Tuesday", "Wednesday"], "For all days")
  expect story_in(tab)
    == "Juniper is napping by the stove. You're usually away now. Next it expects breakfast, on Tuesday at 10:00 AM."
  expect learned_in(tab)
    == (["Breakfast 6:30 AM seen on 11 days"], ["Breakfast 10:00 AM seen on 4 days"])
  expect read(tab, ".routine .week") == ["The usual weekend is Tuesday and Wednesday."]
  expect shaded_in(tab) == ["16", "17", "23", "24", "2", "3", "9", "10", "16"]

  // Only the fourth late breakfast, which is in the tenth column, was expected.
  expect tab.attribute(css(`.band[y="21.875%"]`), "x") == "30.00%"

  save_weekend(tab, ["Saturday", "Sunday"], "For all days")
  expect read(tab, "main") == howling
}

test "weekends from today on leave the earlier days as they were, also after a reload" {
  first = open_later(breakfasts(), march(1, "09:55"))
  save_weekend(first, ["Tuesday", "Wednesday"], "From today on")
  expect learned_in(first)
    == (
      ["Breakfast 6:30 AM seen on 7 days", "Breakfast 10:00 AM seen on 4 days"],
      ["Breakfast 6:30 AM seen on 4 days"],
    )
  first.close()

  wait(24h)
  second = open_tab("/")
  expect second.is_visible("Juniper is napping by the stove")
  second.close()

  wait(24h * 6)
  third = open_tab("/")
  save_weekend(third, ["Friday", "Saturday"], "From today on")
  if each(false, true) { third.reload() }
  expect shaded_in(third) == ["20", "21", "27", "28", "2", "3", "12", "13"]
  open_my_week(third)
  expect ticked_in(third) == ["Friday", "Saturday"]
}

test "it opens on the weekend in force, and closing it without saving changes nothing" {
  tab = open_tab("/")
  for _ in 0..2 {
    open_my_week(tab)
    expect ticked_in(tab) == ["Saturday", "Sunday"] and tab.is_checked("From today on")
    tick_only(tab, ["Monday"])
    tab.click("For all days")
    if each(true, false) { tab.click("Close") } else { tab.press("escape") }
    expect tab.count(css("dialog")) == 0 and tab.stored_keys(:unsent).is_empty()
  }
}

test "no days and all seven are refused with the reason, but six or two apart are saved" {
  tab = open_tab("/")
  open_my_week(tab)
  six: List<Text> = ["Monday", "Tuesday", "Wednesday", "Thursday", "Friday", "Saturday"]
  tick_only(tab, [])
  tab.click("Save")
  expect outcome_in(tab) == "Tick at least one day for your weekend."
  tick_only(tab, six + ["Sunday"])
  expect outcome_in(tab) == ""
  tab.click("Save")
  expect outcome_in(tab) == "Leave at least one day unticked, to be a weekday."
  expect tab.stored_keys(:unsent).is_empty()

  tick_only(tab, six)
  tab.click("Save")
  expect shaded_in(tab).size == 26
  tick_only(tab, ["Friday", "Monday"])
  tab.click("Save")
  expect outcome_in(tab) == "Your weekend is Monday and Friday, from today on."
}

test "today is the pup's day at the moment of saving" {
  tab = open_later(on_dates(:meal, [1], "18:00"), march(2, "03:59"))
  open_my_week(tab)
  tick_only(tab, ["Monday"])
  (pause, first_shaded) = each((0s, "1"), (1m, "8"))
  wait(pause)
  tab.click("Save")
  expect shaded_in(tab)[0] == first_shaded
}

test "practice ignores my week, has no My week, and leaves mine as it was" {
  tab = open_tab("/")
  save_weekend(tab, ["Friday"], each("From today on", "For all days"))
  own = read(tab, "main")
  for button in ["Practice month", "Nine to five", css(".diary summary")] { tab.click(button) }

  tab.type("Time in the month", "{4 * 1440 + 360}")
  expect read(tab, ".diary td:last-child")[0] == "Friday (weekday)"
  expect tab.count(css(`[aria-label^="More about"]`)) == 0
  for button in ["Midweek off", "My pup"] { tab.click(button) }

  expect read(tab, "main") == own
  expect read(tab, ".routine .week") == ["The usual weekend is Friday."]
}
