import test_tabs { BrowserTab, open_blank_tab, open_tab }
import ./browsing { read }

with test_tabs

// A test can't kill its browser, so this opens a new one with only the area that outlasts a crash.
fn open_after_a_crash(killed: BrowserTab) -> BrowserTab {
  tab = open_blank_tab(browser: "restarted")
  for key in killed.stored_keys(:unsent) { tab.store(:unsent, key, killed.stored(:unsent, key)) }

  tab.visit("/")
  tab
}

test "a meal isn't lost if the browser is killed straight afterward" {
  tab = open_tab("/")
  tab.click("Feed")
  expect read(open_after_a_crash(tab), ".diary summary") == ["Diary (1 visit)"]
}
