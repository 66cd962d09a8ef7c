import test_tabs { BrowserTab, css, wait }
import ./browsing { open_with, practice_as, read, saved_key, story_in, wind_to, wind_to_end }
import ./helpers { last_weeks_routine }

with test_tabs

const question = "Start a new practice month?"

fn person_in(tab: BrowserTab) -> Text {
  read(tab, `[aria-label="Who raises the pup"] [aria-pressed="true"]`).join(", ")
}

test "README.md's example runs as shown" {
  tab = practice_as("Just me")
  expect read(tab, ".date") == ["Day 1 of 30 Monday, 6:00 AM"]
  tab.click("Feed")
  expect read(tab, ".routine li") == ["Breakfast 6:00 AM a hunch, 1 of 3 days"]
  for button in ["+1 day", "Feed", "+1 day", "Feed"] { tab.click(button) }

  expect read(tab, ".routine li") == ["Breakfast 6:00 AM seen on 3 days"]
  tab.click("+1 day")
  expect story_in(tab) == "Pip is waiting at the door. It expects breakfast at about 6:00 AM."
  for button in ["+10 min", "Feed"] { tab.click(button) }

  expect read(tab, ".story h2, .routine li")
    == ["Pip is wolfing it down", "Breakfast 6:03 AM seen on 4 days"]
}

test "doing as Just me says has the pup at the door on day 4" {
  tab = practice_as("Just me")
  tab.click("+1 hour")
  tab.click("+10 min")
  for _ in 0..3 {
    tab.click("Feed")
    wait(5s)
    tab.click("+1 day")
  }

  expect read(tab, ".date") == ["Day 4 of 30 Thursday, 7:10 AM"]
  expect story_in(tab) == "Pip is waiting at the door. It expects breakfast at about 7:10 AM."
}

test "a sprint plays the month within a minute, and ends just as skipping to the end does" {
  set_time_limit(240s)
  tab = practice_as("New job")
  wind_to_end(tab)
  skipped = read(tab, ".board")
  wind_to(tab, 1, "06:00")
  expect read(tab, ".routine li").is_empty()
  tab.click("Sprint")
  tab.click("Play")
  wait(1m)
  expect read(tab, ".board") == skipped
  expect read(tab, ".habits b") == ["Breakfast", "Walk", "Dinner", "Bedtime"]
  expect tab.is_disabled("+1 day")
  tab.click("Again")
  expect read(tab, ".date b") == ["Day 1 of 30"] and tab.is_visible("Pause")
}

test "the month stands still while it's paused or out of sight" {
  tab = practice_as("Night owl")
  wait(1s)
  tab.click("Pause")
  paused_at = read(tab, ".date")
  expect paused_at != ["Day 1 of 30 Monday, 6:00 AM"]
  wait(1m)
  expect read(tab, ".date") == paused_at
  tab.click("Play")
  tab.click("My pup")
  wait(1m)
  tab.click("Practice month")
  expect read(tab, ".date b") == ["Day 1 of 30"]
}

test "practice leaves the real pup alone" {
  tab = open_with(last_weeks_routine())
  (screen, saved) = (tab.screen(), tab.stored(:unsent, saved_key))
  tab.click("Practice month")
  wait(2s)
  tab.click("Feed")
  tab.click("My pup")
  expect tab.screen() == screen and tab.stored(:unsent, saved_key) == saved
}

test "a stray press of Just me doesn't lose a month that was raised by hand" {
  tab = practice_as("Just me")
  for _ in 0..3 {
    tab.click("Feed")
    tab.click("+1 day")
  }

  tab.click("Just me")
  expect tab.is_visible(question) and tab.is_visible("The care you gave Pip will be lost.")
  expect read(tab, "dialog button") == ["Cancel", "New month"]
  tab.click("Cancel")
  expect read(tab, ".date") == ["Day 4 of 30 Thursday, 6:00 AM"]
  expect story_in(tab) == "Pip is waiting at the door. It expects breakfast at about 6:00 AM."

  tab.click("Just me")
  tab.click("New month")
  wait(1s)
  expect read(tab, ".date") == ["Day 1 of 30 Monday, 6:00 AM"] and tab.is_visible("Play")
  expect read(tab, ".care small") == ["not yet", "not yet", "not yet"]
  tab.click("Just me")
  expect not tab.is_visible(question)
}

test "care still counts after winding back to before it, and Escape keeps it" {
  tab = practice_as("Just me")
  tab.click("+1 day")
  tab.click(each("Feed", "Walk", "Tuck in"))
  wind_to(tab, 1, "06:00")
  tab.click("Night owl")
  expect tab.is_visible(question)
  tab.press("escape")
  expect person_in(tab) == "Just me" and tab.is_focused("Night owl")
  tab.click("+1 day")
  expect read(tab, ".care small").has("just now")
}

test "a month that was only watched is replaced at once" {
  tab = practice_as("Nine to five")
  wait(1s)
  for button in ["Pet Pip", "Amble", "+1 day", "New job"] { tab.click(button) }

  expect person_in(tab) == "New job" and not tab.is_visible(question)
  expect read(tab, ".date b") == ["Day 1 of 30"] and tab.is_visible("Pause")
}

test "asking pauses the month, Cancel leaves it paused, and New month plays the new one" {
  tab = practice_as("New job")
  wait(1s)
  tab.click("Walk")
  tab.click("Night owl")
  expect tab.is_visible(question)
  when_asked = read(tab, ".date, .board")
  wait(1m)
  tab.click("Cancel")
  wait(1s)
  expect person_in(tab) == "New job" and tab.is_visible("Play")
  expect read(tab, ".date, .board") == when_asked

  for button in ["My pup", "Practice month", "Night owl", "New month"] { tab.click(button) }

  expect person_in(tab) == "Night owl" and tab.is_visible("Pause")
}

test "Again asks first if care was given" {
  tab = practice_as("Just me")
  tab.click("Feed")
  wind_to_end(tab)
  tab.click("Again")
  expect tab.is_visible(question)
  tab.click("Cancel")
  expect read(tab, ".date b, .care small") == ["Day 30 of 30", "29 days ago", "not yet", "not yet"]
  tab.click("Again")
  tab.click("New month")
  expect read(tab, ".date b, .care small") == ["Day 1 of 30", "not yet", "not yet", "not yet"]
  expect person_in(tab) == "Just me" and tab.is_visible("Pause")
}

test "Again starts at once if only the pretend person came" {
  tab = practice_as("Night owl")
  wind_to_end(tab)
  tab.click("Again")
  expect read(tab, ".date b") == ["Day 1 of 30"] and not tab.is_visible(question)
}

test "a second stray Enter doesn't answer yes" {
  tab = practice_as("Just me")
  tab.click("Feed")
  tab.press_in("Just me", "enter")
  expect tab.is_focused("Cancel")
  tab.press("enter")
  expect read(tab, ".care.meal small") == ["just now"]
}

test "Midweek off has Tuesday and Wednesday as the weekend, and the others Saturday and Sunday" {
  (person, weekend, second, sixth) = each(
    ("Midweek off", "Tuesday and Wednesday", "Tuesday (weekend)", "Saturday (weekday)"),
    ("Nine to five", "Saturday and Sunday", "Tuesday (weekday)", "Saturday (weekend)"),
    ("Night owl", "Saturday and Sunday", "Tuesday (weekday)", "Saturday (weekend)"),
    ("New job", "Saturday and Sunday", "Tuesday (weekday)", "Saturday (weekend)"),
    ("Just me", "Saturday and Sunday", "Tuesday (weekday)", "Saturday (weekend)"),
  )
  tab = practice_as(person)
  expect read(tab, ".routine .week") == ["The usual weekend is {weekend}."]
  tab.click(css(".diary summary"))
  for (day, counts_as) in [(2, second), (6, sixth)] {
    wind_to(tab, day, "06:00")
    tab.click("Feed")
    expect read(tab, ".diary td:last-child")[0] == counts_as
  }
}

test "Midweek off's month ends with four habits on each tab" {
  tab = practice_as("Midweek off")
  wind_to_end(tab)
  for kind in ["Weekdays", "Weekends"] {
    tab.click(kind)
    expect read(tab, ".routine li b") == ["Breakfast", "Walk", "Dinner", "Bedtime"]
    expect tab.count(css(".habits li")) == 4
  }
}
