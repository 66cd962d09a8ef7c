// Every change is saved and reaches other tabs, or the person is told that it wasn't saved.
import json { Json }
import test_tabs { BrowserTab, TabStorageArea, css, open_tab, wait }
import ./browsing {
  choose_in_menu, diary_in, is_warned, marks_in, open_later, open_my_week, read, save_mark,
  save_visits, save_weekend, saved_key, ticked_in, week_in,
}
import ./days { DayOfWeek }
import ./helpers {
  day_in_march, journal_of, last_weeks_dinners, last_weeks_routine, march, on_dates, run_of,
  week_marked,
}
import ./journal { Journal, Visit }
import ./sample_saves { earlier_save, open_after_a_crash }
import ./week { Week }

with test_tabs

test "a meal isn't lost if the browser is killed straight afterward" {
  tab = open_tab("/")
  tab.click("Feed")
  expect read(open_after_a_crash(tab), ".diary summary") == ["Diary (1 visit)"]
}

test "my week isn't lost if the browser is killed, or if the last version's tab saves a visit" {
  tab = open_tab("/")
  save_weekend(tab, ["Friday"], "From today on")
  tab.store(:unsent, saved_key, earlier_save)
  expect week_in(open_after_a_crash(tab)) == "The usual weekend is Friday."
}

test "a calm reaches another tab, loses none of its visits, and outlasts a killed browser" {
  (first, second) = (open_later(last_weeks_routine(), march(1, "17:52")), open_tab("/"))
  first.click("Pet Juniper")
  expect second.title() == "Juniper is waiting at the door"
  second.click(css(".diary summary"))
  second.click(css(`[aria-label^="Remove Walk, Feb 24"]`))
  first.click("Pet Juniper")
  second.click("Undo")
  for tab in [first, second, open_after_a_crash(first)] {
    expect read(tab, ".story h2, .diary summary")
      == ["Juniper is waiting at the door", "Diary (9 visits)"]
  }
}

test "two tabs raise one pup" {
  (first, second) = (open_tab("/"), open_tab("/"))
  first.click("Feed")
  second.click("Walk")
  first.click("Tuck in")
  expect read(first, ".care small") == ["just now", "just now", "just now"]
  expect second.screen() == first.screen()
}

test "each visit that isn't saved is warned of, and once there's room they're saved again" {
  set_time_limit(480s)
  first = open_later(last_weeks_dinners(), march(1, "12:00"))
  second = open_tab("/")
  first.set_storage_full(true)
  for until_next in [1h, 5h] {
    first.click("Walk")
    expect is_warned(first)
    first.click("Dismiss")
    expect not is_warned(first)
    wait(until_next)
  }

  first.set_storage_full(false)
  second.click("Feed")
  second.close()
  for (until_then, button) in [(4h, "Tuck in"), (20h, "Feed"), (24h, "Feed")] {
    wait(until_then)
    first.click(button)
    expect not is_warned(first)
  }

  first.reload()
  first.click(css(".diary summary"))
  expect read(first, ".diary tbody tr") == [
    "Dinner Mar 3, 2027, 6:00 PM Wednesday (weekday)",
    "Dinner Mar 2, 2027, 6:00 PM Tuesday (weekday)",
    "Bedtime Mar 1, 2027, 10:00 PM Monday (weekday)",
    "Dinner Mar 1, 2027, 6:00 PM Monday (weekday)",
    "Dinner Feb 26, 2027, 6:00 PM Friday (weekday)",
    "Dinner Feb 25, 2027, 6:00 PM Thursday (weekday)",
    "Dinner Feb 24, 2027, 6:00 PM Wednesday (weekday)",
  ]
}

test "visits that weren't saved still show under one warning, and are saved with the next" {
  tab = open_tab("/")
  tab.set_storage_full(true)
  for button in ["Feed", "Walk"] { tab.click(button) }

  wait(10m)
  expect diary_in(tab) == "Diary (2 visits)" and tab.count(css(".toast")) == 1 and is_warned(tab)
  tab.set_storage_full(false)
  tab.click("Tuck in")
  expect not is_warned(tab)
  tab.reload()
  expect diary_in(tab) == "Diary (3 visits)"
}

fn rename(tab: BrowserTab, name: Str) {
  choose_in_menu(tab, "Rename…")
  tab.type("Your pup's name", name)
  tab.click("Save")
}

test "a name that wasn't saved still shows, and is saved with the next visit" {
  tab = open_tab("/")
  tab.set_storage_full(true)
  rename(tab, "Moss")
  expect tab.is_visible("What Moss expects") and is_warned(tab)
  tab.click("OK")
  expect not is_warned(tab)
  tab.set_storage_full(false)
  tab.click("Feed")
  expect not is_warned(tab)
  tab.reload()
  expect read(tab, ".routine h2, .diary summary") == ["What Moss expects", "Diary (1 visit)"]
}

test "the warning about my week stays, though a visit is then saved, until the week is too" {
  tab = open_tab("/")
  tab.set_storage_full(true)
  save_weekend(tab, ["Friday"], "For all days")
  tab.set_storage_full(false)
  tab.click("Feed")
  expect is_warned(tab)
  save_mark(tab, "2027-03-03", "2027-03-03", "Weekend")
  expect not is_warned(tab)
  tab.reload()
  open_my_week(tab)
  expect ticked_in(tab) == ["Friday"] and marks_in(tab) == ["Mar 3, 2027 Weekend"]
  expect diary_in(tab) == "Diary (1 visit)"
}

test "a calm that wasn't saved is warned of, and holds only in its own tab until a reload" {
  first = open_later(last_weeks_dinners(), march(1, "17:52"))
  second = open_tab("/")
  first.set_storage_full(true)
  first.click("Pet Juniper")
  expect first.is_visible("Juniper is waiting at the door") and is_warned(first)
  expect second.is_visible("Juniper is howling at the door")
  first.reload()
  expect first.is_visible("Juniper is howling at the door")
}

test "after a failure it loses nothing that was saved unheard, or by an earlier version" {
  (area, is_heard) = each(
    (TabStorageArea.unsent, true),
    (TabStorageArea.unsent, false),
    (TabStorageArea.local, true),
  )
  tab = open_tab("/")
  tab.set_storage_full(true)
  tab.click("Walk")
  tab.set_storage_full(false)
  dinners = journal_of(last_weeks_dinners())
  tab.store(area, saved_key, json.encode(Stored { journal: dinners }), is_heard: is_heard)
  expect diary_in(tab) == if is_heard { "Diary (3 visits)" } else { "Diary (1 visit)" }
  tab.click("Feed")
  tab.reload()
  expect read(tab, ".care small") == ["just now", "not yet", "not yet"]
  expect diary_in(tab) == "Diary (4 visits)"
}

type Change = feed | remove | undo | rename | set_weekend | mark | unmark
data Step { change: Change, is_second_tab: Bool, is_full: Bool }
type Steps = List<Step> where it.size <= 4

data Stored { name: Text = "Juniper", journal: Journal }
Stored is Json

// Step `n` has a visit, a name, a day of the week and a date of its own, so each can be looked for.
fn make(tab: BrowserTab, change: Change, n: Int) {
  match change {
    :feed => tab.click("Feed")
    :remove | :undo => {
      tab.click(css(".diary summary"))
      tab.click("Remove Dinner, Feb {22 + n}, 2027, 6:00 PM")
      if change == :undo { tab.click("Undo") }
      tab.click(css(".diary summary"))
    }
    :rename => rename(tab, "Pup {n}")
    :set_weekend =>
      save_weekend(tab, [["Monday", "Tuesday", "Wednesday", "Thursday"][n]], "For all days")
    :mark => save_mark(tab, "2027-03-1{n}", "2027-03-1{n}", "Weekend")
    :unmark => {
      open_my_week(tab)
      tab.click("Remove Mar {20 + 2 * n}, 2027")
      tab.click("Close")
    }
  }
}

fn is_saved(tab: BrowserTab, change: Change, n: Int) -> Bool {
  stored_pup = json.decode<Stored>(tab.stored(:unsent, saved_key) else "")
  stored_week = json.decode<Week>(tab.stored(:unsent, browsing.week_key) else "")
  has_dinner = stored_pup.journal.visits.has(Visit { care: :meal, at: march(n - 6, "18:00") })
  match change {
    :feed => stored_pup.journal.visits.has(Visit { care: :meal, at: march(1, "09:00") + n })
    :remove => not has_dinner
    :undo => has_dinner
    :rename => stored_pup.name == "Pup {n}"
    :set_weekend => stored_week.weekend_on(day_in_march(1)) == [DayOfWeek.all[n]]
    :mark => stored_week.mark_on(day_in_march(10 + n)) == :weekend
    :unmark => stored_week.mark_on(day_in_march(20 + 2 * n)) is none
  }
}

fn expect_saved_or_warned(steps: [Step]) {
  first = open_tab("/")
  save_visits(first, on_dates(:meal, [-6, -5, -4, -3], "18:00"))
  marks = [20, 22, 24, 26].map(date => run_of(date, date, :weekend))
  first.store(:unsent, browsing.week_key, json.encode(week_marked(marks)))
  second = open_tab("/")

  var promised = List<(Change, Int)>()
  for n, step in steps {
    tab = if step.is_second_tab { second } else { first }
    tab.set_storage_full(step.is_full)
    make(tab, step.change, n)
    wait(1m)

    // A later name or weekend may take the place of an earlier one.
    if step.change is :rename | :set_weekend { promised.retain(it => it.0 != step.change) }
    if is_warned(tab) {
      expect step.is_full
      tab.click("Dismiss")
    } else {
      promised.push((step.change, n))
    }

    expect promised.filter(it => not is_saved(tab, it.0, it.1)) == []
  }
}

test "any change in either tab is warned of, or else is saved and stays saved" (steps: Steps) {
  set_time_limit(240s)
  expect_saved_or_warned(steps)
}

test "each kind of change is warned of twice, and then saved beside another tab's" {
  set_time_limit(240s)
  change = Change.all[each(0..Change.all.size)]
  expect_saved_or_warned(
    [(false, true), (false, true), (true, false), (false, false)].map(it => Step {
      change,
      is_second_tab: it.0,
      is_full: it.1,
    })
  )
}
