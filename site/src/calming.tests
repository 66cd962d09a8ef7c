// Petting a howling pup calms it.
import test_tabs { BrowserTab, css, wait }
import ./browsing { open_later, practice_as, read, saved_key, story_in, wind_to }
import ./expectations { Expectation }
import ./helpers { journal_of, last_week, last_weeks_dinners, march, on_dates }
import ./journal { Visit }
import ./pup { Activity, Pup, three_days }
import ./week { Week }

with test_tabs

fn open_at(time: Str) -> BrowserTab { open_later(last_weeks_dinners(), march(1, time)) }

// The headline, the tab's title and the picture all have it at the door, with its bowl.
fn expect_at_door(tab: BrowserTab, doing: Str) {
  headline = "Juniper is {doing} at the door"
  expect read(tab, ".story h2") == [headline] and tab.title() == headline
  expect tab.attribute(css(".scene"), "aria-label") == "A log cabin. {headline}."
  expect tab.count(css(".wolf.{doing}")) == 1 and tab.count(css(".bowl.fetched")) == 1
  expect tab.is_visible("Awoooo!") == (doing == "howling")
}

test "petting a howling pup has it wait, for as long as ever, and it still misses that dinner" {
  tab = open_at("17:52")
  expect_at_door(tab, "howling")
  expect read(tab, ".story p") == ["It expects dinner at about 6:00 PM. Pet it to calm it."]
  tab.click("Pet Juniper")
  expect tab.count(css(".heart")) == 3
  for pause in [0m, 7m, 46m] {
    wait(pause)
    expect_at_door(tab, "waiting")
    expect read(tab, ".story p") == ["It expects dinner at about 6:00 PM."]
  }

  expect read(tab, ".dial .time") == ["6:45 PM"]
  wait(1m)
  expect tab.is_visible("Juniper is napping by the stove")
  expect read(tab, ".news p")
    == ["While you were away: Juniper hoped for dinner at 6:00 PM. All is forgiven."]
}

test "a pet just before the howl doesn't stop it, but a click on the pup a second later does" {
  tab = open_at("17:49")
  wait(59s)
  kept = tab.stored_keys(:unsent)
  tab.click("Pet Juniper")
  expect_at_door(tab, "waiting")
  expect tab.stored_keys(:unsent) == kept
  wait(1s)
  expect_at_door(tab, "howling")
  expect tab.count(css(".heart")) == 3
  tab.click(css(".wolf"))
  expect_at_door(tab, "waiting")
  wait(9m)
  expect read(tab, ".dial .time") == ["5:59 PM"]
  expect_at_door(tab, "waiting")
}

test "a calmed pup eats its dinner, and learns from that alone" {
  tab = open_at("17:52")
  tab.click("Pet Juniper")
  wait(3m)
  tab.click("Feed")
  expect read(tab, ".story h2, .routine li, .diary summary")
    == ["Juniper is wolfing it down", "Dinner 5:59 PM seen on 4 days", "Diary (4 visits)"]
}

test "calming isn't a visit, and it howls as usual the next day" {
  set_time_limit(240s)
  tab = open_at("17:52")
  saved = tab.stored(:unsent, saved_key)
  tab.click("Pet Juniper")
  expect read(tab, ".routine li, .diary summary")
    == ["Dinner 6:00 PM seen on 3 days", "Diary (3 visits)"]
  expect tab.count(css(".dial .howl")) == 1 and tab.count(css(".print")) == 3
  expect tab.stored(:unsent, saved_key) == saved
  wait(24h - 3m)
  expect_at_door(tab, "waiting")
  wait(1m)
  expect read(tab, ".dial .time, .dial .day") == ["5:50 PM", "Tuesday"]
  expect_at_door(tab, "howling")
}

test "it howls for a second dinner that evening, and can be calmed again" {
  tab = open_later(last_weeks_dinners() + last_week(:meal, "19:40"), march(1, "17:52"))
  tab.click("Pet Juniper")
  wait(1h + 38m)
  expect story_in(tab)
    == "Juniper is howling at the door. It expects dinner at about 7:40 PM. Pet it to calm it."
  tab.click("Pet Juniper")
  expect_at_door(tab, "waiting")
}

test "a calm carries on through midnight" {
  tab = open_later(last_week(:meal, "00:05"), march(1, "23:57"))
  expect_at_door(tab, "howling")
  tab.click("Pet Juniper")
  for (pause, time) in [(0m, "11:57 PM"), (3m, "12:00 AM"), (4m, "12:04 AM")] {
    wait(pause)
    expect read(tab, ".dial .time") == [time]
    expect_at_door(tab, "waiting")
  }
}

// These are Friday night's meal and the weekend's only one, whose howls run into each other.
test "petting a pup that's already calm doesn't make the calm last longer" {
  visits = on_dates(:meal, [16, 17, 18], "03:58") + on_dates(:meal, [7, 13, 14], "04:05")
  tab = open_later(visits, march(20, "03:52"))
  tab.click("Pet Juniper")
  wait(9m)
  tab.click("Pet Juniper")
  expect_at_door(tab, "waiting")
  wait(1m)
  expect_at_door(tab, "howling")
}

fn doing_if_calmed(visits: [Visit], date: Int, petted: Str, times: [Str]) -> List<Activity> {
  times.map(
    time => Pup.at(journal_of(visits), Week(), march(date, time), calms: [
      march(date, petted),
    ]).activity
  )
}

test "a calm starts with the pet and outlasts the howl, and the wait is as long as ever" {
  expect doing_if_calmed(three_days(), 4, "17:52", ["17:51", "17:52"]) == [:howling, :waiting]
  expect doing_if_calmed(three_days(), 4, "17:50", ["17:59", "18:45", "18:46"])
    == [:waiting, :waiting, :napping]
}

test "once it's calmed it waits for that dinner, even while a walk is overdue" {
  logged = journal_of(three_days() + on_dates(:walk, [1, 2, 3], "17:30"))
  pup = Pup.at(logged, Week(), march(4, "17:55"), calms: [march(4, "17:52")])
  expect pup.activity == :waiting
    and pup.awaited == Expectation { care: :meal, due: march(4, "18:00") }
}

// Early on Saturday the 20th, it expects Friday night's meal and then the weekend's only one.
test "a calm ends after ten minutes, even if another dinner's howl began in it" {
  visits = on_dates(:meal, [16, 17, 18], "03:58") + on_dates(:meal, [7, 13, 14], "04:05")
  expect doing_if_calmed(visits, 20, "03:52", ["03:51", "03:58", "04:01", "04:02"])
    == [:howling, :waiting, :waiting, :howling]
}

test "a three-year-old pup can be calmed" {
  set_time_limit(240s)
  dates = List.filled_by(3 * 365, i => -i)
  tab = open_later(
    on_dates(:meal, dates, "18:00") + on_dates(:walk, dates, "17:30"),
    march(1, "17:52"),
  )
  expect_at_door(tab, "howling")
  tab.click("Pet Juniper")
  expect_at_door(tab, "waiting")
}

fn feed_pip_for_three_days(tab: BrowserTab) {
  for day in 1..=3 {
    wind_to(tab, day, "18:00")
    tab.click("Feed")
  }
}

test "Pip is calmed by the practice clock, without a visit, and howls again the next day" {
  tab = practice_as("Just me")
  feed_pip_for_three_days(tab)
  wind_to(tab, 4, "17:52")
  expect story_in(tab)
    == "Pip is howling at the door. It expects dinner at about 6:00 PM. Pet it to calm it."
  tab.click(each("Pet Pip", css(".wolf")))
  wait(11m)
  expect story_in(tab) == "Pip is waiting at the door. It expects dinner at about 6:00 PM."
  expect read(tab, ".diary summary") == ["Diary (3 visits)"]
  tab.click("+1 day")
  expect tab.is_visible("Pip is howling at the door")
}

test "each of Pip's calms stays at its time as the month is wound, and a new month has none" {
  tab = practice_as("Just me")
  feed_pip_for_three_days(tab)
  for (day, time) in [(5, "17:55"), (4, "17:49"), (4, "17:52")] {
    wind_to(tab, day, time)
    tab.click("Pet Pip")
  }

  for (day, time, doing) in [
    (4, "17:51", "howling"), (4, "17:59", "waiting"), (5, "17:54", "howling"),
    (5, "17:55", "waiting"),
  ] {
    wind_to(tab, day, time)
    expect tab.is_visible("Pip is {doing} at the door")
  }

  for button in ["Just me", "New month"] { tab.click(button) }

  feed_pip_for_three_days(tab)
  wind_to(tab, 4, "17:52")
  expect tab.is_visible("Pip is howling at the door")
}

test "calming Pip isn't giving care, so the month is replaced without a question" {
  set_time_limit(240s)
  tab = practice_as("Nine to five")

  // The pretend person may come before the howl, so this looks at each evening in turn.
  for day in 4..=30 {
    for time in ["17:40", "17:50", "18:00"] {
      if not tab.is_visible("Pip is howling at the door") { wind_to(tab, day, time) }
    }
  }

  expect tab.is_visible("Pip is howling at the door") and tab.is_visible("Play")
  tab.click("Pet Pip")
  expect tab.is_visible("Pip is waiting at the door")
  tab.click("Night owl")
  expect not tab.is_visible("Start a new practice month?")
  expect read(tab, ".date b") == ["Day 1 of 30"]
  expect tab.attribute("Night owl", "aria-pressed") == "true"
}

test "calming Pip leaves your own pup howling, and saves nothing" {
  tab = open_at("17:52")
  kept = tab.stored_keys(:unsent)
  for button in ["Practice month", "Just me"] { tab.click(button) }

  feed_pip_for_three_days(tab)
  wind_to(tab, 4, "17:52")
  tab.click("Pet Pip")
  expect tab.is_visible("Pip is waiting at the door")
  tab.click("My pup")
  expect_at_door(tab, "howling")
  expect tab.stored_keys(:unsent) == kept
}
