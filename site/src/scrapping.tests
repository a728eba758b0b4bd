import test_tabs { css, open_tab, wait }
import ./driving {
  ask_to_scrap, banner_box, banner_lines, enter, enter_the_call, finish_short_night, headline,
  open_with, play_short_night, reopen_and_skip, scrap, shown, step, tap, walk_back_short_night,
}

with test_tabs

test "a scrapped test gives way to the first screen, and a reload doesn't bring it back" {
  tab = open_tab("/")
  first_screen = tab.screen()
  tap(tab, "Start the test")
  enter(tab, "2.69")
  scrap(tab)
  expect tab.screen() == first_screen and tab.is_visible(css("main.with-map"))
  expect not tab.is_visible("Earlier tests")
  tab.reload()
  expect tab.screen() == first_screen
  tap(tab, "Start the test")
  expect tab.is_visible("Read the meter with every valve open")
}

test "any answer but 'Scrap it' leaves the test as it was" {
  tab = walk_back_short_night()
  ask_to_scrap(tab)
  expect shown(tab, "dialog :is(h2, p, button)") == [
    "Scrap this test?",
    "Its readings will be gone for good, and there'll be no report.",
    "Keep it",
    "Scrap it",
  ]

  match each("keep", "escape", "enter", "reload") {
    "keep" => tab.click("Keep it")
    "reload" => tab.reload()
    key => tab.press(key)
  }

  wait(1s)
  tap(tab, "Readings")
  expect shown(tab, banner_lines) == [
    "Listen on Quarry Close",
    "Losing 1,409 L/h along 180 m of main. Confirmed: 1,389 L/h on the way back.",
  ]
  expect shown(tab, ".reading strong") == ["2.69", "2.45", "1.00"]
  expect shown(tab, ".return-flow strong") == ["2.68", "2.43"]
  scrap(tab)
  expect tab.is_visible("Start the test") and not tab.is_visible("Earlier tests")
}

test "scrapping a finished test leaves the earlier ones as they were" {
  tab = finish_short_night()
  tap(tab, "New test")
  tap(tab, css(".earlier"))
  report = shown(tab, ".report")
  tap(tab, "Close")

  tap(tab, "Start the test")
  enter(tab, "2.69")
  step(tab, 1, "1.00")
  tap(tab, "Start reopening")
  step(tab, 1, "2.69")
  tap(tab, "Finish the test")
  expect shown(tab, headline) == ["Listen on Larkfield"]
  expect tab.has_text(css(banner_box), "Losing 1,625 L/h along 420 m of main.")
  scrap(tab)
  expect tab.is_visible("Earlier tests")
    and shown(tab, ".earlier span") == ["Listen on Quarry Close"]
  tap(tab, css(".earlier"))
  expect shown(tab, ".report") == report and not tab.is_visible("Scrap this test")
}

test "the next test opens on Valves, and has nothing of the scrapped one" {
  tab = open_with(["1.26"])
  tap(tab, "Ranking")
  for _ in 0..3 { tap(tab, "Raise the allowance") }
  expect shown(tab, ".allowance strong") == ["2.0 L/h"]
  tap(tab, "Valves")
  step(tab, 5, "1.07")
  tap(tab, "Start reopening")
  reopen_and_skip(tab, 5)
  scrap(tab)

  tap(tab, "Start the test")
  enter(tab, "2.69")
  expect shown(tab, "[role=tab][aria-selected=true]") == ["Valves"]
  expect shown(tab, headline) == ["Nothing scored yet"]
  expect shown(tab, ".valve small") == List.filled(8, "open")
  expect shown(tab, ".valve[aria-current=step] strong") == ["1"]
  tap(tab, "Ranking")
  expect shown(tab, ".allowance strong") == ["1.7 L/h"]
  tap(tab, "Valves")
  step(tab, 1, "2.45")
  tap(tab, "Ranking")
  expect shown(tab, ".score:not(.rest) :is(h3, .working)")
    == ["Larkfield", "240 L/h, less 65 for 38 homes, over 420 m"]
}

test "the test after a scrapped practice is real" {
  tab = open_tab("/")
  tap(tab, "Practice run")
  enter_the_call(tab)
  expect tab.is_visible("Only a practice")
  scrap(tab)
  expect not tab.is_visible("Only a practice")
  tap(tab, "Start the test")
  expect shown(tab, ".radio").is_empty()
  play_short_night(tab)
  tap(tab, "Finish the test")
  tap(tab, "New test")
  expect shown(tab, ".earlier span") == ["Listen on Quarry Close"]
}

const reopen_first = "Reopen every valve before you scrap this test."

test "a test can't be scrapped while a valve is shut, and she's told why" {
  tab = open_with(["2.69", "2.45", "1"])
  tap(tab, "Readings")
  expect shown(tab, "[role=tabpanel] button").last() == "Scrap this test"
  tap(tab, "Valves")
  tap(tab, "Start reopening")
  for valve in [2, 1] {
    tap(tab, "Readings")
    expect tab.is_disabled("Scrap this test") and tab.is_visible(reopen_first)
    tap(tab, "Valves")
    reopen_and_skip(tab, valve)
  }

  tap(tab, "Readings")
  expect not tab.is_disabled("Scrap this test") and not tab.is_visible(reopen_first)
}
