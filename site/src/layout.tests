// These measure the page, so they run in Chromium.
import test_tabs { BrowserTab, css, open_tab }
import ./driving {
  banner_box, banner_sentences, banner_warnings, enter, headline, key_in, open_whole_night,
  open_with, reopen_and_finish, shown, step, tap, tap_valve,
}
import ./examples { night_across, troubled_night, two_am }
import ./planting { open_on_night }

with test_tabs

const glove_pixels = 56.0

// Every element with no others in it, and those that mix text with other elements.
const lettering =
  "body :is(:not(:has(*)), p, h1, h2, h3, span, small, strong):not(.count, .count strong)"

// Returns each text with a digit in it, other than the count, and the most that one of its lines
// can measure. Text may wrap, but a character is on average at least a quarter as wide as its line
// is tall.
fn other_figures(tab: BrowserTab) -> List<(Text, F64)> {
  texts = shown(tab, lettering)
  boxes = tab.bounding_boxes(css(lettering))
  expect texts.size == boxes.size

  var figures = List<(Text, F64)>()
  for at, text in texts {
    if not text.bytes.any(byte => byte.is_digit()) { continue }
    area_each = boxes[at].width * boxes[at].height / F64(text.char_count())
    figures.push((text, min(boxes[at].height, (area_each * 4.0).sqrt())))
  }

  figures
}

pub fn check_screen(tab: BrowserTab) {
  expect not tab.overflows_horizontally(css("html"))
  count = tab.bounding_box(css(".count strong"))
  expect 0.0 <= count.y < 20.0

  expect other_figures(tab).filter(((_, size)) => size * 1.5 >= count.height) == []

  // These never wrap, so their boxes can be compared directly.
  for figure in tab.bounding_boxes(css("main :is(strong, output, dd, text)")) {
    expect figure.height * 1.5 < count.height
  }

  if tab.is_visible(css("dialog")) { expect not tab.bounding_box(css("dialog")).overlaps(count) }
  for button in tab.bounding_boxes(css("button")) {
    expect button.width >= glove_pixels and button.height >= glove_pixels
  }
}

test "on every screen, the count is in sight and largest, and the buttons suit a glove" {
  set_time_limit(120s)
  (width, height) = each((360, 640), (390, 844), (1280, 800))
  tab = open_tab("/")
  tab.resize(width, height)
  check_screen(tab)
  tap(tab, css(".marker", text: "5"))
  check_screen(tab)
  tap(tab, "It's open")
  tap(tab, "Start the test")
  enter(tab, "0")
  tap_valve(tab, 6)
  key_in(tab, "999.99")
  check_screen(tab)

  valve = css("#valve-6")
  targets: List<Text> = [
    "Save reading", "Ranking", "Raise the allowance", "Readings", "Valves", valve, "It's open",
    "Skip", "Finish the test", "See the report", "Close", "New test",
  ]
  for target in targets {
    tap(tab, target)
    check_screen(tab)
  }
}

test "the count is largest beside a whole night's banner and report, and can't be scrolled away" {
  set_time_limit(120s)
  tab = open_whole_night()
  reopen_and_finish(tab, [8, 7, 6, 5, 4, 3, 2, 1])
  for (width, height) in [(360, 640), (390, 844), (1280, 800)] {
    tab.resize(width, height)
    for screen in ["Ranking", "Readings", "Valves"] {
      tap(tab, screen)
      tab.scroll_by(css("header"), 0.0, 2000.0)
      check_screen(tab)
    }

    tap(tab, "See the report")
    check_screen(tab)
    measured = other_figures(tab).map(figure => figure.0)
    figures = shown(tab, "{banner_sentences}, .report p, .log td, .losses td:not(:first-child)")
    for text in figures { expect measured.has(text) }
    tap(tab, "Close")
  }
}

test "a small phone needs no scrolling to shut a valve and save its reading" {
  tab = open_tab("/")
  tab.resize(360, 640)
  tap(tab, "Practice run")
  save = tab.bounding_box("Save reading")
  expect save.y + save.height <= 640.0
  enter(tab, "3")
  step(tab, 1, "2.9")
  last = tab.bounding_box("Start reopening")
  expect last.y + last.height <= tab.bounding_box("Valves").y < 600.0
}

test "the report's longest name and largest figures fit a small phone" {
  tab = open_with(["0"])
  tab.resize(360, 640)
  for (valve, flow) in [(2, "999.99"), (3, "9"), (5, "8"), (6, "7")] { step(tab, valve, flow) }
  reopen_and_finish(tab, [6, 5, 3, 2])
  tap(tab, "See the report")
  cells = shown(tab, ".losses td")
  expect cells.has("Church Street and Orchard Way") and cells.has("−5,555,728")
  expect not tab.overflows_horizontally(css(".losses"))
}

test "the widest return loss fits beside the report's widest figures" {
  tab = open_with(["0"])
  tab.resize(360, 640)
  step(tab, 2, "999.99")
  tap(tab, "Start reopening")
  step(tab, 2, "0")
  tap(tab, "Finish the test")
  tap(tab, "See the report")
  expect shown(tab, ".losses .return-loss") == ["Return loss −1,000,031 L/h"]
  expect not tab.overflows_horizontally(css(".losses"))
}

test "a valve log with dates and the widest flow fits a small phone" {
  set_time_limit(120s)
  tab = open_on_night(night_across(two_am() - 2h), language: each("en-US", "en-GB", "en-CA"))
  tab.resize(360, 640)
  tap(tab, "See the report")
  expect shown(tab, ".log td").count(cell => cell.contains("2027")) == 3
  expect shown(tab, ".log td").last() == "999.99 (rose)"
  expect not tab.overflows_horizontally(css(".contents, .log, .log :is(th, td)"))
  check_screen(tab)
}

fn expect_valves_in_sight(tab: BrowserTab) {
  banner = tab.bounding_box(css(banner_box))
  bar = tab.bounding_box(css(".tab-bar"))
  valves = tab.bounding_boxes(css(".valve"))
  expect valves.size == 8
  for valve in valves {
    expect banner.y + banner.height <= valve.y and valve.y + valve.height <= bar.y
  }
}

test "a banner with every warning leaves the valves in sight, and she can read all of it" {
  tab = open_on_night(troubled_night())
  tab.resize(360, 640)
  expect tab.count(css(banner_warnings)) == 4
  expect_valves_in_sight(tab)
  banner = tab.bounding_box(css(banner_box))
  expect tab.bounding_box(css("header")).height <= banner.y <= tab.bounding_box(css(headline)).y

  tab.scroll_by(css(banner_box), 0.0, 2000.0)
  last = tab.bounding_box(css("{banner_sentences}:last-child"))
  expect banner.y <= last.y and last.y + last.height <= banner.y + banner.height
  expect tab.bounding_box(css(banner_box)) == banner
  expect_valves_in_sight(tab)
}

test "large return flows and losses fit a small phone, and their buttons suit a glove" {
  set_time_limit(120s)
  tab = open_on_night(troubled_night())
  tab.resize(360, 640)
  targets: List<Text> = [
    "Ranking", "Readings", css("#return-0"), "Close the keypad", "Valves", "Finish the test",
    "See the report",
  ]
  for target in targets {
    tap(tab, target)
    check_screen(tab)
  }

  expect not tab.overflows_horizontally(css(".losses"))
  expect not tab.overflows_horizontally(css(".returns"))
  expect not tab.overflows_horizontally(css(".contents, .log"))
}

test "the warning of a full store is in sight, and leaves the keypad where it was" {
  tab = open_with(["4.2"])
  tab.resize(360, 640)
  tap_valve(tab, 1)
  save = tab.bounding_box("Save reading")
  enter(tab, "4.1")
  tab.set_storage_full(true)
  tap_valve(tab, 2)
  check_screen(tab)
  warning = tab.bounding_box(css("[role=alert]"))
  expect 0.0 <= warning.y and warning.y + warning.height <= tab.bounding_box("Close the keypad").y
  expect tab.bounding_box("Save reading") == save
}
