// The test that's under way, and what each tap does to it.
import storage
import widgets/dialog
import ./district { Valve }
import ./notebook { Notebook }
import ./tally { Reading }

// The `:unsent` area outlasts a killed browser, which mustn't forget a shut valve.
live saved =
  storage.slot("step-test", Notebook {}, area: :unsent, on.outside_change: close_keypad())

pub live night = @saved.value.current
pub live shut_valves = @night.shut_valves()

// The index of the reading that the keypad is open for.
pub var keypad: Size? = none

// A glove often taps twice. Taps are ignored for a moment after the screen changes, so that the
// second one can't land on whatever has just appeared.
pub action settle() {
  restart if running

  await sleep(350ms)
}

pub fn open_keypad(index: Size) {
  @keypad = index
  settle()
}

pub fn close_keypad() {
  @keypad = none
  settle()
}

pub fn save_reading(index: Size, reading: Reading) {
  if index < @night.readings.size {
    _ = @saved.change(it => it.current.correct(index, reading))
  } else {
    _ = @saved.change(it => index == it.current.readings.size and it.current.record(reading))
  }

  close_keypad()
}

pub fn shut(valve: Valve) {
  now = Clock.now()
  if @saved.change(it => it.current.shut(valve, now)) { open_keypad(@night.readings.size) }
}

pub action ask_to_take_back(valve: Valve) {
  skip if running

  detail =
    "Only do this if valve {valve} is open. It leaves the count, along with any reading for it."
  if await dialog.confirm(
    "Take back valve {valve}?",
    detail: detail,
    accept: "It's open",
    decline: "Keep it",
  ) {
    _ = @saved.change(it => it.current.take_back(valve))
    close_keypad()
  }
}
