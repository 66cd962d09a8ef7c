// Start over asks first, and then keeps nothing of the earlier pup.
import test_tabs { TabStorageArea, css, in_row, open_tab }
import ./browsing {
  choose_in_menu, diary_in, is_warned, open_later, open_with, press_start_over, read, save_visits,
  save_weekend, saved_key, week_in,
}
import ./helpers { last_weeks_dinners, last_weeks_routine, march }
import ./sample_saves { Leftover, all_kept, new_save, new_week, open_earlier_save }

with test_tabs

test "starting over asks first, and leaves nothing to undo" {
  tab = open_with(last_weeks_routine())
  tab.click(css(".diary summary"))
  tab.click(css(`[aria-label^="Remove Walk, Feb 24"]`))
  press_start_over(tab, answer: "Cancel")
  expect read(tab, ".diary summary") == ["Diary (8 visits)"] and tab.is_visible("Undo")
  press_start_over(tab)
  expect read(tab, ".diary summary") == ["Diary (0 visits)"] and not tab.is_visible("Undo")
}

test "starting over erases an earlier version's save too" {
  tab = open_earlier_save()
  press_start_over(tab)
  tab.store(:unsent, saved_key, none)
  tab.reload()
  expect read(tab, ".routine h2, .diary summary") == ["What Juniper expects", "Diary (0 visits)"]
}

test "whatever was saved, and even with storage full, starting over keeps only a new pup" {
  set_time_limit(240s)
  tab = open_tab("/")
  for area in [TabStorageArea.local, TabStorageArea.unsent] {
    leftover = Leftover.all[each(0..Leftover.all.size)]
    tab.store(area, "{saved_key}{leftover.suffix}", leftover.text)
  }

  tab.reload()
  tab.set_storage_full(each(false, true))
  if each(false, true) { tab.click("Feed") }
  before = all_kept(tab)
  press_start_over(tab, answer: "Cancel")
  expect all_kept(tab) == before

  press_start_over(tab)
  expect all_kept(tab).filter(text => text != new_save and text != new_week) == []
  expect read(tab, ".alert, .routine h2, .diary summary")
    == ["What Juniper expects", "Diary (0 visits)"]
}

test "starting over leaves what another page at this address keeps" {
  tab = open_earlier_save()
  tab.store(:local, "{saved_key}-scores", "12")
  press_start_over(tab)
  expect tab.stored(:local, "{saved_key}-scores") == "12"
}

test "another tab's Undo doesn't bring back a visit after starting over" {
  (first, second) = (open_earlier_save(), open_tab("/"))
  first.click(css(".diary summary"))
  first.click(in_row("Dinner", css("button")))
  expect first.is_visible("Undo")
  press_start_over(second)
  if first.is_visible("Undo") { first.click("Undo") }
  expect all_kept(second) == [new_save, new_week]
}

// Once Juniper's only visit is removed, what's saved is the same before and after starting over.
test "starting over in either tab leaves both showing just what a new browser does" {
  first = if each(true, false) { open_earlier_save() } else { open_tab("/") }
  first.click("Feed")
  first.click(css(".diary summary"))
  first.click(in_row("Breakfast", css("button")))
  first.click(css(".diary summary"))
  second = open_tab("/")
  expect first.is_visible("Undo")

  second.set_storage_full(each(false, true))
  press_start_over(each(first, second))
  fresh = open_tab("/", browser: "new")
  for tab in [first, second] {
    expect not tab.is_visible("Undo") and read(tab, "main") == read(fresh, "main")
  }
}

test "starting over says that it erases my week, and does, even with storage full" {
  (first, second) = (open_tab("/"), open_tab("/"))
  save_weekend(first, ["Friday"], "From today on")
  first.set_storage_full(each(false, true))
  save_weekend(first, ["Monday"], "From today on")
  choose_in_menu(first, "Start over…")
  expect first.has_text(css("dialog"), "the diary and your week are erased")
  first.click("Start over")
  expect all_kept(first).filter(text => text != new_save and text != new_week) == []
  for tab in [first, second] {
    expect week_in(tab) == "The usual weekend is Saturday and Sunday."
  }
}

test "petting calms it even with storage full, and starting over in either tab erases that" {
  (first, second) = (open_later(last_weeks_routine(), march(1, "17:52")), open_tab("/"))
  (is_full, is_same_tab) = (each(false, true), each(false, true))
  first.set_storage_full(is_full)
  first.click("Pet Juniper")
  expect first.is_visible("Juniper is waiting at the door")
  starter = if is_same_tab { first } else { second }
  press_start_over(starter)
  expect all_kept(first).filter(text => text != new_save and text != new_week) == []
  fresh = open_tab("/", browser: "new")
  for tab in [first, second] { expect read(tab, "main") == read(fresh, "main") }

  first.set_storage_full(false)
  save_visits(first, last_weeks_routine())
  expect second.is_visible("Juniper is howling at the door")

  // No tab can reach what another couldn't save, but a real new pup can't howl for days.
  expect first.is_visible("Juniper is howling at the door") == (is_same_tab or not is_full)
}

test "a first visit that wasn't saved doesn't stop the next pup's from being saved" {
  (first, second) = (open_tab("/"), open_tab("/"))
  first.set_storage_full(true)
  first.click("Walk")
  (starter, is_full) = each((first, true), (first, false), (second, false))
  first.set_storage_full(is_full)
  press_start_over(starter)
  first.set_storage_full(false)
  first.click("Feed")
  expect not is_warned(first) and read(second, ".care small") == ["just now", "not yet", "not yet"]
}

test "nothing that wasn't saved comes back after another tab starts over" {
  first = open_with(last_weeks_dinners())
  second = open_tab("/")
  first.set_storage_full(true)
  save_weekend(first, ["Friday"], "For all days")
  first.click("Walk")
  first.click(css(".diary summary"))
  first.click("Remove Dinner, Feb 24, 2027, 6:00 PM")
  expect first.is_visible("Undo")
  first.set_storage_full(each(false, true))
  press_start_over(second)
  expect not first.is_visible("Undo") and diary_in(first) == "Diary (0 visits)"
  expect read(first, ".routine .week") == ["The usual weekend is Saturday and Sunday."]
  first.set_storage_full(false)
  first.click("Feed")
  expect diary_in(second) == "Diary (1 visit)"
}
