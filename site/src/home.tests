import json
import test_tabs { BrowserTab, TabStorageArea, css, in_row, open_blank_tab, open_tab }
import ./browsing {
  calm_key, choose_in_menu, mark_in, marks_in, open_later, open_my_week, press_start_over, read,
  save_mark, save_visits, save_weekend, saved_key, tick_only, ticked_in, week_key,
}
import ./helpers { journal_of, last_weeks_dinners, last_weeks_routine, march }
import ./saving { SavedPup }

with test_tabs

// A test can't kill its browser, so this opens a new one with only the area that outlasts a crash.
fn open_after_a_crash(killed: BrowserTab) -> BrowserTab {
  tab = open_tab("/", browser: "restarted")
  for key in killed.stored_keys(:unsent) { tab.store(:unsent, key, killed.stored(:unsent, key)) }

  tab.reload()
  tab
}

test "a meal isn't lost if the browser is killed straight afterward" {
  tab = open_tab("/")
  tab.click("Feed")
  expect read(open_after_a_crash(tab), ".diary summary") == ["Diary (1 visit)"]
}

// Moss was walked and fed last Friday.
const earlier_save = `{"name":"Moss","journal":{"visits":[{"care":"walk","at":30060600},{"care":"meal","at":30061080}]}}`

fn open_earlier_save() -> BrowserTab {
  tab = open_blank_tab()
  tab.store(:local, saved_key, earlier_save)
  tab.visit("/")
  tab
}

test "a pup that an earlier version saved is carried over whole by its next change" {
  tab = open_earlier_save()
  expect read(tab, ".routine h2, .diary summary") == ["What Moss expects", "Diary (2 visits)"]
  expect tab.stored_keys(:unsent).is_empty()

  (button, diary) =
    each(("Feed", "Diary (3 visits)"), (in_row("Dinner", css("button")), "Diary (1 visit)"))
  tab.click(css(".diary summary"))
  tab.click(button)
  expect read(open_after_a_crash(tab), ".routine h2, .diary summary")
    == ["What Moss expects", diary]
  expect tab.stored(:local, saved_key) == earlier_save
}

test "two tabs that opened an earlier version's save raise one pup" {
  (first, second) = (open_earlier_save(), open_tab("/"))
  first.click("Feed")
  second.click("Walk")
  expect read(first, ".diary summary") == ["Diary (4 visits)"] and second.screen() == first.screen()
}

test "what an earlier version's tab saves before the first change is carried over too" {
  tab = open_tab("/")
  tab.store(:local, saved_key, earlier_save)
  tab.click("Feed")
  expect read(tab, ".routine h2, .diary summary") == ["What Moss expects", "Diary (3 visits)"]
}

// Every text in the browser's storage, under any key.
fn all_kept(tab: BrowserTab) -> List<Text> {
  TabStorageArea.all.flat_map(
    area => tab.stored_keys(area).filter_map(key => tab.stored(area, key))
  )
}

test "starting over erases an earlier version's save too" {
  tab = open_earlier_save()
  press_start_over(tab)
  tab.store(:unsent, saved_key, none)
  tab.reload()
  expect read(tab, ".routine h2, .diary summary") == ["What Juniper expects", "Diary (0 visits)"]
}

const unreadable_save =
  `{"name":"Moss","journal":{"visits":[{"care":"walk","at":30060600},{"care":"meal","at":"x"}]}}`

test "a save that couldn't be read is kept until starting over, and no longer" {
  tab = open_tab("/")
  tab.store(each(TabStorageArea.unsent, TabStorageArea.local), saved_key, unreadable_save)
  tab.reload()
  if each(true, false) { tab.click("Feed") }
  press_start_over(tab, answer: "Cancel")
  expect all_kept(tab).has(unreadable_save)

  press_start_over(tab)
  expect all_kept(tab).filter(text => text.contains("Moss") or text.contains("care")) == []
  tab.reload()
  expect read(tab, ".alert, .routine h2, .diary summary")
    == ["What Juniper expects", "Diary (0 visits)"]
}

const new_pup_warning = "The pup saved in this browser couldn't be read, so this is a new one."

test "a damaged save gives a new pup, and not the one from before it was carried over" {
  tab = open_blank_tab()
  dinners = journal_of(last_weeks_dinners())
  tab.store(:local, saved_key, json.encode(SavedPup { name: "Moss", journal: dinners }))
  tab.visit("/")
  for button in ["Walk", "Tuck in"] { tab.click(button) }

  expect read(tab, ".diary summary") == ["Diary (5 visits)"]
  whole = tab.stored(:unsent, saved_key) else panic("it was saved")
  damaged = whole.first_bytes(whole.size - 20)
  tab.store(:unsent, saved_key, damaged, is_heard: false)
  tab.reload()
  expect read(tab, ".alert, .routine h2, .routine li, .diary summary")
    == [new_pup_warning, "What Juniper expects", "Diary (0 visits)"]

  tab.click("Feed")
  tab.reload()
  expect read(tab, ".routine h2, .diary summary") == ["What Juniper expects", "Diary (1 visit)"]
  expect all_kept(tab).has(damaged)
}

const new_save = `{"name":"Juniper","journal":{"visits":[]}}`
const new_week = `{"first_weekend":["saturday","sunday"],"changes":[],"marks":[]}`

// This has a field that the page doesn't know, as after a rollback.
const newer_save =
  `{"name":"Moss","coat":"gray","journal":{"visits":[{"care":"walk","at":30060600}]}}`

// What any version may have left in an area. A slot makes the last two as it saves over others.
table Leftover    | suffix: Str | text: Str? {
  nothing         | ""          | none
  readable        | ""          | earlier_save
  unreadable      | ""          | unreadable_save
  newer           | ""          | newer_save
  unreadable_copy | ".unread"   | unreadable_save
  newer_copy      | ".replaced" | newer_save
}

test "whatever was saved, and even with storage full, starting over keeps only a new pup" {
  set_time_limit(240s)
  tab = open_tab("/")
  for area in [TabStorageArea.local, TabStorageArea.unsent] {
    leftover = Leftover.all[each(0..Leftover.all.size)]
    tab.store(area, "{saved_key}{leftover.suffix}", leftover.text)
  }

  tab.reload()
  tab.set_storage_full(each(false, true))
  if each(false, true) { tab.click("Feed") }
  before = all_kept(tab)
  press_start_over(tab, answer: "Cancel")
  expect all_kept(tab) == before

  press_start_over(tab)
  expect all_kept(tab).filter(text => text != new_save and text != new_week) == []
  expect read(tab, ".alert, .routine h2, .diary summary")
    == ["What Juniper expects", "Diary (0 visits)"]
}

test "whatever else was saved, a pup that's called a new one is just what a new browser has" {
  set_time_limit(240s)
  tab = open_tab("/")
  leftover = Leftover.all[each(0..Leftover.all.size)]
  damaged = each(unreadable_save, "", "null")
  tab.store(:local, "{saved_key}{leftover.suffix}", leftover.text)
  tab.store(:unsent, saved_key, damaged)
  tab.reload()

  fresh = open_tab("/", browser: "new")
  expect read(tab, ".alert") == [new_pup_warning]
  expect read(tab, ".board, .diary") == read(fresh, ".board, .diary")
  for each_tab in [tab, fresh] { each_tab.click("Feed") }

  expect tab.stored(:unsent, saved_key) == fresh.stored(:unsent, saved_key)
  expect all_kept(tab).has(damaged)
}

test "an open tab that still has the pup and the week doesn't call them new, and saves them again" {
  tab = open_earlier_save()
  tab.set_storage_full(each(false, true))
  tab.click("Walk")
  save_weekend(tab, ["Friday"], "For all days")
  tab.set_storage_full(false)
  for key in [saved_key, week_key] { tab.store(:unsent, key, "woof") }

  expect read(tab, ".alert, .routine h2, .routine .week, .diary summary")
    == ["What Moss expects", "The usual weekend is Friday.", "Diary (3 visits)"]
  tab.click("Feed")
  save_mark(tab, "2027-03-03", "2027-03-03", "Weekend")
  tab.reload()
  expect read(tab, ".alert, .routine h2, .routine .week, .diary summary")
    == ["What Moss expects", "The usual weekend is Friday.", "Diary (4 visits)"]
  expect all_kept(tab).count(text => text == "woof") == 2
}

test "starting over leaves what another page at this address keeps" {
  tab = open_earlier_save()
  tab.store(:local, "{saved_key}-scores", "12")
  press_start_over(tab)
  expect tab.stored(:local, "{saved_key}-scores") == "12"
}

test "another tab's Undo doesn't bring back a visit after starting over" {
  (first, second) = (open_earlier_save(), open_tab("/"))
  first.click(css(".diary summary"))
  first.click(in_row("Dinner", css("button")))
  expect first.is_visible("Undo")
  press_start_over(second)
  if first.is_visible("Undo") { first.click("Undo") }
  expect all_kept(second) == [new_save, new_week]
}

// Once Juniper's only visit is removed, what's saved is the same before and after starting over.
test "starting over in either tab leaves both showing just what a new browser does" {
  first = if each(true, false) { open_earlier_save() } else { open_tab("/") }
  first.click("Feed")
  first.click(css(".diary summary"))
  first.click(in_row("Breakfast", css("button")))
  first.click(css(".diary summary"))
  second = open_tab("/")
  expect first.is_visible("Undo")

  second.set_storage_full(each(false, true))
  press_start_over(each(first, second))
  fresh = open_tab("/", browser: "new")
  for tab in [first, second] {
    expect not tab.is_visible("Undo") and read(tab, "main") == read(fresh, "main")
  }
}

fn week_in(tab: BrowserTab) -> Text { read(tab, ".routine .week").join("") }

test "my week isn't lost if the browser is killed, or if the last version's tab saves a visit" {
  tab = open_tab("/")
  save_weekend(tab, ["Friday"], "From today on")
  tab.store(:unsent, saved_key, earlier_save)
  expect week_in(open_after_a_crash(tab)) == "The usual weekend is Friday."
}

test "a week that can't be read is reported, and costs no visit" {
  tab = open_earlier_save()
  tab.store(:unsent, week_key, each("woof", `{"first_weekend":[]}`))
  tab.reload()
  expect tab.has_text(css(".alert"), "The week saved in this browser couldn't be read")
  save_weekend(tab, ["Friday"], "From today on")
  expect read(tab, ".alert, .diary summary") == ["Diary (2 visits)"]
  press_start_over(tab)
  expect all_kept(tab) == [new_save, new_week]
}

test "an open My week follows another tab's weekend, but its visits leave the ticks alone" {
  (first, second) = (open_tab("/"), open_tab("/"))
  open_my_week(first)
  tick_only(first, ["Monday"])
  second.click("Feed")
  expect ticked_in(first) == ["Monday"]
  save_weekend(second, ["Friday"], "For all days")
  expect ticked_in(first) == ["Friday"] and week_in(first) == "The usual weekend is Friday."
  first.click("Save")
  press_start_over(second)
  expect ticked_in(first) == ["Saturday", "Sunday"]
    and not first.has_text(css("dialog"), "is Friday")
}

test "starting over says that it erases my week, and does, even with storage full" {
  (first, second) = (open_tab("/"), open_tab("/"))
  save_weekend(first, ["Friday"], "From today on")
  first.set_storage_full(each(false, true))
  save_weekend(first, ["Monday"], "From today on")
  choose_in_menu(first, "Start over…")
  expect first.has_text(css("dialog"), "the diary and your week are erased")
  first.click("Start over")
  expect all_kept(first).filter(text => text != new_save and text != new_week) == []
  for tab in [first, second] {
    expect week_in(tab) == "The usual weekend is Saturday and Sunday."
  }
}

test "two tabs on an older save share visits and marks, until starting over" {
  first = open_tab("/")
  first.store(each(TabStorageArea.unsent, TabStorageArea.local), saved_key, earlier_save)
  first.reload()
  second = open_tab("/")
  open_my_week(first)
  expect ticked_in(first) == ["Saturday", "Sunday"] and marks_in(first) == []
  expect read(first, ".routine h2, .routine li b") == ["What Moss expects", "Walk", "Dinner"]

  second.click("Feed")
  save_mark(second, "2027-03-03", "2027-03-03", "Weekend")
  mark_in(first, "2027-03-05", "2027-03-05", "Weekend")
  press_start_over(second, answer: "Cancel")
  open_my_week(second)
  for tab in [first, second] {
    expect marks_in(tab) == ["Mar 3, 2027 Weekend", "Mar 5, 2027 Weekend"]
    expect read(tab, ".diary summary") == ["Diary (3 visits)"]
  }

  second.click("Close")
  press_start_over(second)
  open_my_week(second)
  for tab in [first, second] {
    expect ticked_in(tab) == ["Saturday", "Sunday"] and not tab.has_text(css("dialog"), "2027")
  }

  expect all_kept(first) == [new_save, new_week]
}

fn open_while_howling() -> BrowserTab { open_later(last_weeks_routine(), march(1, "17:52")) }

test "a calm reaches another tab, loses none of its visits, and outlasts a killed browser" {
  (first, second) = (open_while_howling(), open_tab("/"))
  first.click("Pet Juniper")
  expect second.title() == "Juniper is waiting at the door"
  second.click(css(".diary summary"))
  second.click(css(`[aria-label^="Remove Walk, Feb 24"]`))
  first.click("Pet Juniper")
  second.click("Undo")
  for tab in [first, second, open_after_a_crash(first)] {
    expect read(tab, ".story h2, .diary summary")
      == ["Juniper is waiting at the door", "Diary (9 visits)"]
  }
}

test "a calm that can't be read costs nothing but that calm" {
  tab = open_while_howling()
  tab.store(:unsent, calm_key, each("woof", `{"at":-1}`))
  tab.reload()
  expect read(tab, ".alert, .story h2, .diary summary")
    == ["Juniper is howling at the door", "Diary (9 visits)"]
  tab.click("Pet Juniper")
  expect tab.is_visible("Juniper is waiting at the door")
  press_start_over(tab)
  expect all_kept(tab) == [new_save, new_week]
}

test "petting calms it even with storage full, and starting over in either tab erases that" {
  (first, second) = (open_while_howling(), open_tab("/"))
  (is_full, is_same_tab) = (each(false, true), each(false, true))
  first.set_storage_full(is_full)
  first.click("Pet Juniper")
  expect first.is_visible("Juniper is waiting at the door")
  starter = if is_same_tab { first } else { second }
  press_start_over(starter)
  expect all_kept(first).filter(text => text != new_save and text != new_week) == []
  fresh = open_tab("/", browser: "new")
  for tab in [first, second] { expect read(tab, "main") == read(fresh, "main") }

  first.set_storage_full(false)
  save_visits(first, last_weeks_routine())
  expect second.is_visible("Juniper is howling at the door")

  // No tab can reach what another couldn't save, but a real new pup can't howl for days.
  expect first.is_visible("Juniper is howling at the door") == (is_same_tab or not is_full)
}
