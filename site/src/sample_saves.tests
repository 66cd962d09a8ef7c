// What the tests of saving put in the browser's storage, and how they look at what's there.
import test_tabs { BrowserTab, TabStorageArea, open_blank_tab, open_tab }
import ./browsing { saved_key }

pub const new_save = `{"name":"Juniper","journal":{"visits":[]}}`
pub const new_week = `{"first_weekend":["saturday","sunday"],"changes":[],"marks":[]}`

// Moss was walked and fed last Friday.
pub const earlier_save = `{"name":"Moss","journal":{"visits":[{"care":"walk","at":30060600},{"care":"meal","at":30061080}]}}`

pub const unreadable_save =
  `{"name":"Moss","journal":{"visits":[{"care":"walk","at":30060600},{"care":"meal","at":"x"}]}}`

// This has a field that the page doesn't know, as after a rollback.
const newer_save =
  `{"name":"Moss","coat":"gray","journal":{"visits":[{"care":"walk","at":30060600}]}}`

// What any version may have left in an area. A slot makes the last two as it saves over others.
pub table Leftover | suffix: Str | text: Str? {
  nothing          | ""          | none
  readable         | ""          | earlier_save
  unreadable       | ""          | unreadable_save
  newer            | ""          | newer_save
  unreadable_copy  | ".unread"   | unreadable_save
  newer_copy       | ".replaced" | newer_save
}

pub fn open_earlier_save() -> BrowserTab {
  tab = open_blank_tab()
  tab.store(:local, saved_key, earlier_save)
  tab.visit("/")
  tab
}

// A test can't kill its browser, so this opens a new one with only the area that outlasts a crash.
pub fn open_after_a_crash(killed: BrowserTab) -> BrowserTab {
  tab = open_tab("/", browser: "restarted")
  for key in killed.stored_keys(:unsent) { tab.store(:unsent, key, killed.stored(:unsent, key)) }

  tab.reload()
  tab
}

// Every text in the browser's storage, under any key.
pub fn all_kept(tab: BrowserTab) -> List<Text> {
  TabStorageArea.all.flat_map(
    area => tab.stored_keys(area).filter_map(key => tab.stored(area, key))
  )
}
