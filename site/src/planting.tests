// How the page tests reach the phone's store. A test that only needs something to be saved already
// loads the page on it. Only one that's about a second tab writes while the page is open.
import json
import test_tabs { BrowserTab, open_blank_tab, wait }
import ./notebook { Notebook }
import ./tally { Tally }

// Every phone has its tests under this key, so the tests don't take it from the page's own code.
const store_key = "step-test"

pub fn saved_text(tab: BrowserTab) -> Text? { tab.stored(:unsent, store_key) }

// A test can't reach the store until the page has loaded once, so it writes and then reloads.
pub fn reload_on(tab: BrowserTab, text: Str) {
  tab.store(:unsent, store_key, text, is_heard: false)
  tab.reload()
}

pub fn open_on_text(text: Str, zone: Str = "UTC", language: Str = "en-US") -> BrowserTab {
  tab = open_blank_tab()
  tab.set_time_zone(zone)
  tab.set_language(language)
  tab.visit("/")
  reload_on(tab, text)
  tab
}

pub fn open_on(book: Notebook) -> BrowserTab { open_on_text(json.encode(book)) }

pub fn open_on_night(current: Tally, zone: Str = "UTC", language: Str = "en-US") -> BrowserTab {
  open_on_text(json.encode(Notebook { current }), zone: zone, language: language)
}

// Saves as another tab would. A tab that's frozen doesn't hear of it, and so goes stale.
pub fn save_in_another_tab(tab: BrowserTab, book: Notebook, is_heard: Bool = true) {
  tab.store(:unsent, store_key, json.encode(book), is_heard: is_heard)

  // A tab that hears of it ignores taps for a moment.
  wait(1s)
}

pub fn make_stale(tab: BrowserTab, current: Tally) {
  save_in_another_tab(tab, Notebook { current }, is_heard: false)
}
