// What the page tests share. Their clock starts on Monday, March 1, 2027, at nine in the morning.
import json
import test_tabs { BrowserTab, css, open_blank_tab, open_tab, wait }
import ./helpers { journal_of, march }
import ./journal { Visit }
import ./month

pub const saved_key = "dinnertime-wolf"
pub const week_key = "dinnertime-wolf.week"
pub const calm_key = "dinnertime-wolf.calm"

// The page hears this as another tab's save.
pub fn save_visits(tab: BrowserTab, visits: [Visit]) {
  tab.store(:unsent, saved_key, "\{\"journal\": {json.encode(journal_of(visits))}}")
}

pub fn open_with(visits: [Visit], browser: Str = "tab") -> BrowserTab {
  tab = open_tab("/", browser: browser)
  save_visits(tab, visits)
  tab.reload()
  tab
}

// Opens the page at a later time, without running it through all the minutes before.
pub fn open_later(visits: [Visit], now: Int) -> BrowserTab {
  open_with(visits).close()
  wait(1m * (now - march(1, "09:00")))
  open_tab("/")
}

pub fn open_in(zone: Str) -> BrowserTab {
  tab = open_blank_tab()
  tab.set_time_zone(zone)
  tab.visit("/")
  tab
}

pub fn practice_as(lifestyle: Str) -> BrowserTab {
  tab = open_tab("/")
  tab.click("Practice month")
  tab.click(lifestyle)
  tab
}

// The practice clock starts at six in the morning on day 1.
pub fn wind_to(tab: BrowserTab, day: Int, time: Str) {
  tab.type("Time in the month", "{march(day, time) - march(1, "06:00")}")
}

pub fn wind_to_end(tab: BrowserTab) { tab.type("Time in the month", "{month.last_minute}") }

// Some browsers put a narrow space before AM and PM.
pub fn read(tab: BrowserTab, selector: Str) -> List<Text> {
  tab.texts(css(selector)).map(text => text.replace("\u{202f}", " "))
}

pub fn diary_in(tab: BrowserTab) -> Text { read(tab, ".diary summary").join("") }

pub fn week_in(tab: BrowserTab) -> Text { read(tab, ".routine .week").join("") }

pub fn is_warned(tab: BrowserTab) -> Bool {
  tab.has_text(css("body"), "Your changes couldn't be saved on this device.")
}

pub fn story_in(tab: BrowserTab) -> Text { read(tab, ".story h2, .story p").join(". ") }

pub fn choose_in_menu(tab: BrowserTab, item: Str) {
  tab.click(css(`[aria-label^="More about"]`))
  tab.click(item)
}

pub fn press_start_over(tab: BrowserTab, answer: Str = "Start over") {
  choose_in_menu(tab, "Start over…")
  tab.click(answer)
}

const day_names: List<Text> = [
  "Monday", "Tuesday", "Wednesday", "Thursday", "Friday", "Saturday", "Sunday",
]

pub fn open_my_week(tab: BrowserTab) { choose_in_menu(tab, "My week…") }

pub fn ticked_in(tab: BrowserTab) -> List<Text> { day_names.filter(day => tab.is_checked(day)) }

pub fn tick_only(tab: BrowserTab, wanted: [Text]) {
  for day in day_names {
    if tab.is_checked(day) != wanted.has(day) { tab.click(day) }
  }
}

pub fn save_weekend(tab: BrowserTab, wanted: [Text], reach: Str) {
  open_my_week(tab)
  tick_only(tab, wanted)
  for button in [reach, "Save", "Close"] { tab.click(button) }
}

// My week has to be open for this.
pub fn mark_in(tab: BrowserTab, first: Str, last: Str, kind: Str) {
  tab.type("First date", first)
  tab.type("Last date", last)
  for button in [kind, "Mark"] { tab.click(button) }
}

pub fn save_mark(tab: BrowserTab, first: Str, last: Str, kind: Str) {
  open_my_week(tab)
  mark_in(tab, first, last, kind)
  tab.click("Close")
}

pub fn marks_in(tab: BrowserTab) -> List<Text> { read(tab, ".marks td p") }
