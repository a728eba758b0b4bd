// A glove often taps twice, and the second tap mustn't press whatever has just appeared.
import test_tabs { BrowserTab, css, open_tab, wait }
import ./driving { enter, open_with, shown, shut_count, tap, walk_back_short_night }
import ./layout { check_screen }

with test_tabs

fn bounce_on(tab: BrowserTab, target: Str, x: F64 = 40.0, y: F64 = 20.0) {
  tab.point_at(target, x, y)
  for _ in 0..2 {
    tab.pointer_down()
    tab.pointer_up()
    wait(100ms)
  }

  wait(1s)
}

test "a glove that bounces presses once" {
  tab = open_with(["4.2"])
  tab.resize(390, 844)
  bounce_on(tab, css("#valve-1"))
  expect tab.is_disabled("Save reading")
  bounce_on(tab, "Wrong valve")
  tap(tab, "Keep it")
  enter(tab, "4.1")
  tap(tab, "Start reopening")
  bounce_on(tab, css("#valve-1"))
  expect shut_count(tab) == "0" and tab.count(css("dialog")) == 0
}

test "a glove that bounces on a valve that's refused gets one notice" {
  tab = open_tab("/")
  bounce_on(tab, css(".marker", text: "8"))
  expect shown(tab, "dialog h2, .toast") == ["Open valve 8 again"]

  // A tap beside the notice leaves it up, and a bounce on its button presses nothing behind it.
  tab.point_at(css("dialog"), 40.0, -60.0)
  tab.pointer_down()
  tab.pointer_up()
  wait(1s)
  expect tab.is_visible("Open valve 8 again")
  bounce_on(tab, "It's open")
  expect tab.count(css("dialog")) == 0 and tab.is_visible("Start the test")
}

test "a glove reaches 'Scrap this test' on a small phone, and its bounce doesn't answer" {
  set_time_limit(120s)
  tab = walk_back_short_night()
  tab.resize(360, 640)
  tap(tab, "Readings")
  tab.scroll_by(css("header"), 0.0, 2000.0)
  check_screen(tab)
  button = tab.bounding_box("Scrap this test")
  expect tab.bounding_box(css("header")).height <= button.y
  expect button.y + button.height <= tab.bounding_box(css(".tab-bar")).y < 640.0

  // Each answer comes up under one of these points.
  for (x, answer) in [(90.0, "Keep it"), (250.0, "Scrap it")] {
    bounce_on(tab, "Scrap this test", x: x, y: 50.0)
    expect tab.is_visible("Scrap this test?")
    check_screen(tab)
    under = tab.bounding_box(answer)
    expect under.x < button.x + x < under.x + under.width
    expect under.y < button.y + 50.0 < under.y + under.height

    // Nor does a bounce on the answer press what comes up behind it.
    bounce_on(tab, answer, y: if answer == "Keep it" { 10.0 } else { 50.0 })
    expect tab.count(css("dialog")) == 0
  }

  expect tab.is_visible("Start the test")
  tab.reload()
  wait(2s)
  expect tab.is_visible("Start the test")
}

// Presses a valve that has been shut and one that hasn't, and declines any question.
fn expect_presses_to_settle(tab: BrowserTab) {
  for valve in ["1", "8"] {
    tab.click(css(".marker", text: valve))
    expect tab.count(css(".settling")) == 1
    wait(1s)
    tab.press("escape")
    wait(10s)
  }
}

test "at any stage, taps are ignored for a moment after a valve is pressed" {
  tab = open_tab("/")
  expect_presses_to_settle(tab)
  tap(tab, "Start the test")
  enter(tab, "4.2")

  targets: List<Text> = [
    css("#valve-1"), "Close the keypad", "Start reopening", css("#valve-1"), "Skip",
    "Finish the test",
  ]
  for target in targets {
    tap(tab, target)
    expect_presses_to_settle(tab)
  }
}
