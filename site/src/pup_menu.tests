import test_tabs
import ./browsing { choose_in_menu, open_with, read }
import ./helpers { last_weeks_routine }

with test_tabs

test "a new name is kept along with the diary, but a blank or canceled one isn't" {
  tab = open_with(last_weeks_routine())
  choose_in_menu(tab, "Rename…")
  tab.type("Your pup's name", "  ")
  tab.press("enter")
  expect tab.is_disabled("Save")
  tab.type("Your pup's name", "Fang")
  tab.click("Cancel")
  choose_in_menu(tab, "Rename…")
  expect tab.value("Your pup's name") == "Juniper"
  tab.type("Your pup's name", " Moss ")
  tab.press("enter")
  tab.reload()
  expect tab.is_visible("What Moss expects") and read(tab, ".diary summary") == ["Diary (9 visits)"]
}
