import test_tabs { css, open_tab, wait }
import ./browsing { open_with, saved_key }
import ./helpers { last_weeks_routine }

with test_tabs

test "the sky darkens through the evening" {
  set_time_limit(240s)
  tab = open_tab("/")
  expect tab.attribute(css(".night-sky"), "opacity")?.to_float() == 0.0
  wait(9h + 30m)
  expect tab.attribute(css(".night-sky"), "opacity")?.to_float() == 0.5
  wait(5h + 30m)
  expect tab.attribute(css(".night-sky"), "opacity")?.to_float() == 1.0
}

test "the bowl is only full during a meal" {
  tab = open_tab("/")
  tab.click("Feed")
  expect tab.count(css(".food")) > 0
  wait(10m)
  expect tab.count(css(".food")) == 0
}

test "the pup brings the right thing to the door, and naps in between" {
  set_time_limit(240s)
  tab = open_with(last_weeks_routine())
  wait(1h)
  expect tab.count(css(".wolf.waiting")) == 1 and tab.count(css(".leash.fetched")) == 1
  wait(4h)
  expect tab.count(css(".wolf.napping")) == 1 and tab.count(css(".fetched, .blanket")) == 0
  wait(3h + 55m)
  expect tab.is_visible("Awoooo!") and tab.count(css(".bowl.fetched")) == 1
  wait(4h)
  expect tab.count(css(".fetched")) == 1 and tab.count(css(".lamb.fetched")) == 1
  tab.click("Tuck in")
  expect tab.count(css(".blanket")) == 1
}

test "petting pleases it for a moment, and isn't logged" {
  tab = open_tab("/")
  tab.click(each(css(".wolf"), "Pet Juniper"))
  expect tab.count(css(".heart")) == 3
  wait(2s)
  expect tab.count(css(".heart")) == 0 and tab.stored(:unsent, saved_key) is none
}
