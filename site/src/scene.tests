import test_tabs { css, open_tab, wait }

with test_tabs

test "the sky darkens through the evening" {
  tab = open_tab("/")
  expect tab.attribute(css(".night-sky"), "opacity")?.to_float() == 0.0
  wait(9h + 30m)
  expect tab.attribute(css(".night-sky"), "opacity")?.to_float() == 0.5
  wait(5h + 30m)
  expect tab.attribute(css(".night-sky"), "opacity")?.to_float() == 1.0
}

test "the bowl is only full during a meal" {
  tab = open_tab("/")
  tab.click("Feed")
  expect tab.count(css(".food")) > 0
  wait(10m)
  expect tab.count(css(".food")) == 0
}
