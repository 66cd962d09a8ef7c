// A pup that an earlier version saved still opens, and is carried over by its next change.
import test_tabs { TabStorageArea, css, in_row, open_tab }
import ./browsing {
  mark_in, marks_in, open_my_week, press_start_over, read, save_mark, saved_key, ticked_in,
}
import ./sample_saves {
  all_kept, earlier_save, new_save, new_week, open_after_a_crash, open_earlier_save,
}

with test_tabs

test "a pup that an earlier version saved is carried over whole by its next change" {
  tab = open_earlier_save()
  expect read(tab, ".routine h2, .diary summary") == ["What Moss expects", "Diary (2 visits)"]
  expect tab.stored_keys(:unsent).is_empty()

  (button, diary) =
    each(("Feed", "Diary (3 visits)"), (in_row("Dinner", css("button")), "Diary (1 visit)"))
  tab.click(css(".diary summary"))
  tab.click(button)
  expect read(open_after_a_crash(tab), ".routine h2, .diary summary")
    == ["What Moss expects", diary]
  expect tab.stored(:local, saved_key) == earlier_save
}

test "two tabs that opened an earlier version's save raise one pup" {
  (first, second) = (open_earlier_save(), open_tab("/"))
  first.click("Feed")
  second.click("Walk")
  expect read(first, ".diary summary") == ["Diary (4 visits)"] and second.screen() == first.screen()
}

test "what an earlier version's tab saves before the first change is carried over too" {
  tab = open_tab("/")
  tab.store(:local, saved_key, earlier_save)
  tab.click("Feed")
  expect read(tab, ".routine h2, .diary summary") == ["What Moss expects", "Diary (3 visits)"]
}

test "two tabs on an older save share visits and marks, until starting over" {
  first = open_tab("/")
  first.store(each(TabStorageArea.unsent, TabStorageArea.local), saved_key, earlier_save)
  first.reload()
  second = open_tab("/")
  open_my_week(first)
  expect ticked_in(first) == ["Saturday", "Sunday"] and marks_in(first) == []
  expect read(first, ".routine h2, .routine li b") == ["What Moss expects", "Walk", "Dinner"]

  second.click("Feed")
  save_mark(second, "2027-03-03", "2027-03-03", "Weekend")
  mark_in(first, "2027-03-05", "2027-03-05", "Weekend")
  press_start_over(second, answer: "Cancel")
  open_my_week(second)
  for tab in [first, second] {
    expect marks_in(tab) == ["Mar 3, 2027 Weekend", "Mar 5, 2027 Weekend"]
    expect read(tab, ".diary summary") == ["Diary (3 visits)"]
  }

  second.click("Close")
  press_start_over(second)
  open_my_week(second)
  for tab in [first, second] {
    expect ticked_in(tab) == ["Saturday", "Sunday"] and not tab.has_text(css("dialog"), "2027")
  }

  expect all_kept(first) == [new_save, new_week]
}
