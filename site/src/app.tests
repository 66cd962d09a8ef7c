import json
import test_tabs { css, open_tab, wait }
import ./browsing {
  mark_in, marks_in, open_later, open_my_week, open_with, read, story_in, week_key, wind_to_end,
}
import ./days { DayKind }
import ./helpers { last_weeks_routine, march, on_dates, run_of, week_marked }

with test_tabs

test "a new pup enjoys each kind of care, and a reload loses none of it" {
  tab = open_tab("/")
  expect story_in(tab).starts_with("Juniper is playing on the rug. It has just moved in.")
  tab.click("Feed")
  expect tab.is_visible("Juniper is wolfing it down")
  expect read(tab, ".care small") == ["just now", "not yet", "not yet"]
  wait(2h)
  tab.click("Walk")
  expect tab.is_visible("Juniper is out in the meadow")
  wait(5m)
  tab.click("Tuck in")
  tab.reload()
  expect tab.is_visible("Juniper is tucked up in bed")
  expect read(tab, ".care small") == ["2 hours ago", "5 min ago", "just now"]
}

test "it's at the door on the fourth morning, and not before" {
  set_time_limit(240s)
  tab = open_tab("/")
  for _ in 0..3 {
    expect tab.is_visible("Juniper is playing on the rug")
    tab.click("Feed")
    wait(24h)
  }

  expect story_in(tab) == "Juniper is waiting at the door. It expects breakfast at about 9:00 AM."
  expect read(tab, ".wanted b") == ["Feed"]
}

test "three uneven dinners near six bring it to the door on the fourth day" {
  dinners = on_dates(:meal, [1, 2], "17:30") + on_dates(:meal, [3], "18:40")
  tab = open_later(dinners, march(4, "17:09"))
  expect read(tab, ".routine li") == ["Dinner 5:55 PM seen on 3 days"]
  expect tab.is_visible("Juniper is napping by the stove")
  wait(1m)
  expect tab.is_visible("Juniper is waiting at the door")
  wait(40m)
  expect story_in(tab)
    == "Juniper is howling at the door. It expects dinner at about 5:55 PM. Pet it to calm it."
}

test "it naps through the afternoon, and howls just before dinner" {
  set_time_limit(240s)
  tab = open_with(last_weeks_routine())
  wait(5h)
  expect story_in(tab)
    == "Juniper is napping by the stove. You're usually away now. Next it expects dinner, at 6:00 PM."
  wait(3h + 55m)
  expect story_in(tab)
    == "Juniper is howling at the door. It expects dinner at about 6:00 PM. Pet it to calm it."
}

test "every button gets a response, however quickly they're tried" {
  tab = open_tab("/")
  for button in ["Feed", "Walk", "Tuck in", "Feed"] { tab.click(button) }

  expect tab.is_visible("Juniper is wolfing it down")
  expect read(tab, ".diary summary") == ["Diary (3 visits)"]
}

test "the tab's title calls you to the door, even from the background" {
  tab = open_with(last_weeks_routine())
  expect tab.title() == "The Dinnertime Wolf"
  tab.hide()
  wait(1h)
  expect tab.title() == "Juniper is waiting at the door"
}

test "the sound starts off, and can be turned on and off" {
  tab = open_tab("/")
  for pressed in ["false", "true", "false"] {
    expect tab.attribute("Howl out loud", "aria-pressed") == pressed
    tab.click("Howl out loud")
  }
}

test "both pups fit a small phone" {
  tab = open_with(last_weeks_routine())
  tab.resize(340, 700)
  tab.click(css(".diary summary"))
  expect not tab.overflows_horizontally(css("html"))
  tab.click("Practice month")
  expect not tab.overflows_horizontally(css("html, .practice"))
  wind_to_end(tab)
  tab.click(css(".diary summary"))
  expect not tab.overflows_horizontally(css("html, .diary, .diary table"))
}

test "a pup that's three years old still opens and eats" {
  set_time_limit(240s)
  dates = List.filled_by(3 * 365, i => -i)
  tab = open_with(on_dates(:meal, dates, "09:00") + on_dates(:walk, dates, "18:00"))
  expect tab.is_visible("Juniper is waiting at the door")
  tab.click("Feed")
  expect read(tab, ".routine li")
    == ["Breakfast 9:00 AM seen on 11 days", "Walk 6:00 PM seen on 10 days"]
}

test "a three-year-old pup can have every date marked, as 731 rows or as one" {
  set_time_limit(240s)
  tab = open_with(on_dates(:meal, List.filled_by(3 * 365, i => -i), "09:00"))
  runs = List.filled_by(731, i => run_of(i - 364, i - 364, DayKind.all[i % 2]))
  tab.store(:unsent, week_key, json.encode(week_marked(runs)))
  open_my_week(tab)
  expect marks_in(tab)[..2] == ["Mar 1, 2026 Weekday", "Mar 2, 2026 Weekend"]
  expect read(tab, ".routine li") == ["Breakfast 9:00 AM seen on 6 days"]
  mark_in(tab, "2026-03-01", "2028-02-29", "Weekday")
  expect marks_in(tab) == ["Mar 1, 2026 to Feb 29, 2028 Weekday"]
  expect read(tab, ".routine li") == ["Breakfast 9:00 AM seen on 10 days"]
}

test "the page stands up to someone pressing things at random" {
  set_time_limit(240s)
  open_with(last_weeks_routine()).run_random_steps(60)
}
