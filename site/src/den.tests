import test_tabs
import ./browsing { open_later, read }
import ./helpers { march, on_dates }

with test_tabs

test "on Monday, all of Friday's visits were three days ago" {
  friday =
    on_dates(:walk, [5], "10:00") + on_dates(:meal, [5], "18:00") + on_dates(:bedtime, [6], "01:00")
  tab = open_later(friday, march(8, "17:55"))
  expect read(tab, ".care small") == ["3 days ago", "3 days ago", "3 days ago"]
}
