// The selectors and the steps that the page tests share.
import test_tabs { BrowserTab, css, open_tab, wait }

pub const header_lines = ".count, .supply span"

pub const banner_box = ".banner"
pub const banner_lines = "{banner_box} :is(h2, p)"
pub const headline = "{banner_box} h2"
pub const headline_and_detail = "{banner_box} :is(h2, p:not(.banner-warning))"
pub const banner_sentences = "{banner_box} p"
pub const banner_warnings = "{banner_box} .banner-warning"

pub const overtaken = "That wasn't saved. Another tab has changed the test."

// Taps, and then pauses as a person would.
pub fn tap(tab: BrowserTab, target: Str) {
  tab.click(target)
  wait(400ms)
}

pub fn tap_valve(tab: BrowserTab, valve: Int) { tap(tab, css("#valve-{valve}")) }

pub fn key_in(tab: BrowserTab, flow: Str) {
  for key in flow.chars { tab.click(css(".keys button", text: "{key}")) }
}

pub fn enter(tab: BrowserTab, flow: Str) {
  key_in(tab, flow)
  tap(tab, "Save reading")
}

pub fn enter_the_call(tab: BrowserTab) {
  enter(tab, shown(tab, ".radio")[0].replace("Sam calls: “I've got ", "").replace("”", ""))
}

pub fn step(tab: BrowserTab, valve: Int, flow: Str) {
  tap_valve(tab, valve)
  enter(tab, flow)
}

// Opens the page and enters the starting flow. Each later flow follows the next valve in order.
pub fn open_with(flows: [Str]) -> BrowserTab {
  tab = open_tab("/")
  tap(tab, "Start the test")
  enter(tab, flows[0])
  for valve in 1..flows.size { step(tab, valve, flows[valve]) }
  tab
}

pub fn shown(tab: BrowserTab, selector: Str) -> List<Text> { tab.texts(css(selector)) }

pub fn shut_count(tab: BrowserTab) -> Text { shown(tab, ".count strong").join("") }

// These are the readings of `examples.whole_night`.
pub fn open_whole_night() -> BrowserTab {
  open_with(["4.2", "4.1", "3.3", "3.15", "2.95", "2.85", "2.6", "2.37", "0.05"])
}

// These are the readings of `examples.short_night`.
pub fn open_short_night() -> BrowserTab {
  tab = open_with(["2.69", "2.45", "1"])
  tap(tab, "Start reopening")
  tab
}

// Plays from the keypad of the starting flow until every valve is open. Both drops come back.
pub fn play_short_night(tab: BrowserTab) {
  enter(tab, "2.69")
  step(tab, 1, "2.45")
  step(tab, 2, "1")
  tap(tab, "Start reopening")
  step(tab, 2, "2.43")
  step(tab, 1, "2.68")
}

pub fn walk_back_short_night() -> BrowserTab {
  tab = open_tab("/")
  tap(tab, "Start the test")
  play_short_night(tab)
  tab
}

pub fn finish_short_night() -> BrowserTab {
  tab = walk_back_short_night()
  tab.reload()
  tap(tab, "Finish the test")
  tab
}

// Leaves the page at Readings.
pub fn correct_return(tab: BrowserTab, index: Int, flow: Str) {
  tap(tab, "Readings")
  tap(tab, css("#return-{index}"))
  enter(tab, flow)
}

pub fn reopen_and_skip(tab: BrowserTab, valve: Int) {
  tap_valve(tab, valve)
  tap(tab, "Skip")
}

pub fn reopen_and_finish(tab: BrowserTab, valves: [Int]) {
  tap(tab, "Start reopening")
  for valve in valves { reopen_and_skip(tab, valve) }
  tap(tab, "Finish the test")
}

pub type When = now | once_put_away | after_a_reload

// Opens the report of a finished test. Once that's put away, this opens the oldest in the list.
pub fn open_report(tab: BrowserTab, when: When) {
  if when == :now {
    tap(tab, "See the report")
    return
  }

  tap(tab, "New test")
  if when == :after_a_reload { tab.reload() }
  listed = shown(tab, ".earlier:last-child span")
  tap(tab, css(".earlier:last-child"))
  expect shown(tab, ".report h2") == listed
}

pub fn ask_to_scrap(tab: BrowserTab) {
  tap(tab, "Readings")
  tap(tab, "Scrap this test")
}

pub fn scrap(tab: BrowserTab) {
  ask_to_scrap(tab)
  tap(tab, "Scrap it")
}
