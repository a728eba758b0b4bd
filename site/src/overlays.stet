// What opens over the screens: the keypad, the report and the notice. None of this is saved.
import ./district { Valve }
import ./tally { Tally }

// What the keypad is open for. Both cases hold the index of a reading.
pub type Entry = reading(Size) | return_flow(Size)
pub var keypad: Entry? = none

// The test whose report is open.
pub var reported: Tally? = none

// The notice tells her to open a valve again, which she tapped before the starting flow.
pub var valve_to_open: Valve? = none

// A glove often taps twice. Taps are ignored for a moment after the screen changes, so that the
// second one can't land on whatever has just appeared.
pub action settle() {
  restart if running

  await sleep(350ms)
}

pub fn open_keypad(entry: Entry) {
  @keypad = entry
  settle()
}

pub fn close_keypad() {
  @keypad = none
  settle()
}

pub fn open_report(finished: Tally) {
  @reported = finished
  settle()
}

pub fn close_report() {
  @reported = none
  settle()
}

pub fn open_notice(valve: Valve) {
  @valve_to_open = valve
  settle()
}

pub fn close_notice() {
  @valve_to_open = none
  settle()
}
