// A save that can't be read is reported and kept, and costs nothing else.
import json
import test_tabs { TabStorageArea, css, open_blank_tab, open_tab }
import ./browsing {
  calm_key, open_later, press_start_over, read, save_mark, save_weekend, saved_key, week_key,
}
import ./helpers { journal_of, last_weeks_dinners, last_weeks_routine, march }
import ./sample_saves { Leftover, all_kept, new_save, new_week, open_earlier_save, unreadable_save }
import ./saving { SavedPup }

with test_tabs

const new_pup_warning = "The pup saved in this browser couldn't be read, so this is a new one."

test "a save that can't be read is reported, and a new pup takes over" {
  tab = open_tab("/")
  tab.store(
    each(TabStorageArea.unsent, TabStorageArea.local),
    saved_key,
    each("woof", `{"journal": {"visits": [{"care": "meal", "at": -1}]}}`),
  )
  tab.reload()
  expect tab.has_text(css(".alert"), "couldn't be read")
  tab.click("Feed")
  expect tab.is_visible("Juniper is wolfing it down") and tab.count(css(".alert")) == 0
}

test "a save that couldn't be read is kept until starting over, and no longer" {
  tab = open_tab("/")
  tab.store(each(TabStorageArea.unsent, TabStorageArea.local), saved_key, unreadable_save)
  tab.reload()
  if each(true, false) { tab.click("Feed") }
  press_start_over(tab, answer: "Cancel")
  expect all_kept(tab).has(unreadable_save)

  press_start_over(tab)
  expect all_kept(tab).filter(text => text.contains("Moss") or text.contains("care")) == []
  tab.reload()
  expect read(tab, ".alert, .routine h2, .diary summary")
    == ["What Juniper expects", "Diary (0 visits)"]
}

test "a damaged save gives a new pup, and not the one from before it was carried over" {
  tab = open_blank_tab()
  dinners = journal_of(last_weeks_dinners())
  tab.store(:local, saved_key, json.encode(SavedPup { name: "Moss", journal: dinners }))
  tab.visit("/")
  for button in ["Walk", "Tuck in"] { tab.click(button) }

  expect read(tab, ".diary summary") == ["Diary (5 visits)"]
  whole = tab.stored(:unsent, saved_key) else panic("it was saved")
  damaged = whole.first_bytes(whole.size - 20)
  tab.store(:unsent, saved_key, damaged, is_heard: false)
  tab.reload()
  expect read(tab, ".alert, .routine h2, .routine li, .diary summary")
    == [new_pup_warning, "What Juniper expects", "Diary (0 visits)"]

  tab.click("Feed")
  tab.reload()
  expect read(tab, ".routine h2, .diary summary") == ["What Juniper expects", "Diary (1 visit)"]
  expect all_kept(tab).has(damaged)
}

test "whatever else was saved, a pup that's called a new one is just what a new browser has" {
  set_time_limit(240s)
  tab = open_tab("/")
  leftover = Leftover.all[each(0..Leftover.all.size)]
  damaged = each(unreadable_save, "", "null")
  tab.store(:local, "{saved_key}{leftover.suffix}", leftover.text)
  tab.store(:unsent, saved_key, damaged)
  tab.reload()

  fresh = open_tab("/", browser: "new")
  expect read(tab, ".alert") == [new_pup_warning]
  expect read(tab, ".board, .diary") == read(fresh, ".board, .diary")
  for each_tab in [tab, fresh] { each_tab.click("Feed") }

  expect tab.stored(:unsent, saved_key) == fresh.stored(:unsent, saved_key)
  expect all_kept(tab).has(damaged)
}

test "an open tab that still has the pup and the week doesn't call them new, and saves them again" {
  tab = open_earlier_save()
  tab.set_storage_full(each(false, true))
  tab.click("Walk")
  save_weekend(tab, ["Friday"], "For all days")
  tab.set_storage_full(false)
  for key in [saved_key, week_key] { tab.store(:unsent, key, "woof") }

  expect read(tab, ".alert, .routine h2, .routine .week, .diary summary")
    == ["What Moss expects", "The usual weekend is Friday.", "Diary (3 visits)"]
  tab.click("Feed")
  save_mark(tab, "2027-03-03", "2027-03-03", "Weekend")
  tab.reload()
  expect read(tab, ".alert, .routine h2, .routine .week, .diary summary")
    == ["What Moss expects", "The usual weekend is Friday.", "Diary (4 visits)"]
  expect all_kept(tab).count(text => text == "woof") == 2
}

test "a week that can't be read is reported, and costs no visit" {
  tab = open_earlier_save()
  tab.store(:unsent, week_key, each("woof", `{"first_weekend":[]}`))
  tab.reload()
  expect tab.has_text(css(".alert"), "The week saved in this browser couldn't be read")
  save_weekend(tab, ["Friday"], "From today on")
  expect read(tab, ".alert, .diary summary") == ["Diary (2 visits)"]
  press_start_over(tab)
  expect all_kept(tab) == [new_save, new_week]
}

test "a calm that can't be read costs nothing but that calm" {
  tab = open_later(last_weeks_routine(), march(1, "17:52"))
  tab.store(:unsent, calm_key, each("woof", `{"at":-1}`))
  tab.reload()
  expect read(tab, ".alert, .story h2, .diary summary")
    == ["Juniper is howling at the door", "Diary (9 visits)"]
  tab.click("Pet Juniper")
  expect tab.is_visible("Juniper is waiting at the door")
  press_start_over(tab)
  expect all_kept(tab) == [new_save, new_week]
}
