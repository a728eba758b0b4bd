// What each tap does to the test, and the question that some of them ask first.
import ./district { Stretch, Valve }
import ./notebook { Notebook }
import ./overlays { Entry, close_keypad, open_keypad }
import ./progress { position_of }
import ./state { ask, save }
import ./tally { Allowance, Reading }

pub fn start_test() { start(none) }

pub fn start_practice() {
  start(district.stretch_behind(district.valves[Random.below(district.valves.size)]))
}

action start(leak: Stretch?) {
  skip if running

  var asked_about: Notebook? = none
  if not state.is_count_known() {
    detail = "The damaged test may have left some shut. Starting replaces it, and counts from 0."
    :yes(damaged) = await ask("Is every valve open?", detail, "All open", "Not checked") else return
    asked_about = damaged
  }

  if save(:set_practice(leak), asked_about: asked_about) { open_keypad(:reading(0)) }
}

pub fn save_entry(entry: Entry, flow: Reading) {
  match entry {
    :reading(index) if index < state.night.readings.size => _ = save(:correct(index, flow))
    :reading(index) => _ = save(:record(index, flow))
    :return_flow(index) if state.night.return_flows.has(index) =>
      _ = save(:correct_return(index, flow))
    :return_flow(index) => _ = save(:record_return(index, flow))
  }

  close_keypad()
}

pub fn set_allowance(allowance: Allowance) { _ = save(:set_allowance(allowance)) }

pub fn finish() {
  if save(:finish) { state.choose_to_reopen(false) }
}

pub fn begin_new_test() {
  if save(:begin_new_test) { state.reset_screen() }
}

pub fn press_valve(valve: Valve) {
  match (position_of(state.night, valve), state.stage) {
    (:reopened, _) => ask_if_still_shut(valve)
    (:shut, _) if state.is_reopening() => reopen(valve)
    (:shut, _) => ask_if_reopened(valve)
    (:open, :shutting) => shut(valve)
    (:open, :unstarted) => overlays.open_notice(valve)
    (:open, :waiting(other)) => ask_if_shut(valve, "Valve {other} still needs its reading.")
    (:open, :too_soon(_)) => ask_if_shut(valve, "An earlier valve has no reading.")
    (:open, :reopening) => ask_if_shut(valve, "You're reopening now.")
    (:open, :finished) => ask_if_shut(valve, "This test has finished.")
  }
}

// Each of these three saves a change to the count, and then sets the keypad to suit. That may be
// open already, since a wide window has the map beside it.

fn shut(valve: Valve) {
  if not save(:shut(valve)) { return }
  if state.stage is :waiting(_) {
    open_keypad(:reading(state.night.readings.size))
  } else {
    close_keypad()
  }
}

fn mark_still_shut(valve: Valve) {
  if not save(:mark_still_shut(valve)) { return }
  state.choose_to_reopen(true)

  // A return flow may no longer apply, but she can go on correcting a reading.
  if overlays.keypad is some(:return_flow(_)) { close_keypad() }
}

fn reopen(valve: Valve, asked_about: Notebook? = none) {
  if save(:reopen(valve), asked_about: asked_about) and state.night.due_return() is some(index) {
    open_keypad(:return_flow(index))
  } else {
    close_keypad()
  }
}

// The next two questions put a valve in the count. It's shut whatever another tab has saved since,
// and to refuse it could leave a street dry, so neither passes on what she was asked about.

action ask_if_shut(valve: Valve, why_ask: Text) {
  skip if running

  detail = "{why_ask} If valve {valve} is shut, it joins the count.{warning_of_discards(valve)}"
  if await ask("Have you shut valve {valve}?", detail, "It's shut", "It's open") is :yes(_) {
    shut(valve)
  }
}

action ask_if_still_shut(valve: Valve) {
  skip if running

  detail = "It's marked as reopened. If that was a slip, it goes back in the count."
    + warning_of_discards(valve)
  if await ask("Is valve {valve} still shut?", detail, "Still shut", "It's open") is :yes(_) {
    mark_still_shut(valve)
  }
}

fn warning_of_discards(valve: Valve) -> Text {
  going = state.night.return_flows.size - state.night.returns_kept_with(valve).size
  if going == 0 {
    ""
  } else {
    " That discards {going.with_noun("return flow", "return flows")}."
  }
}

// The last three take something away, so each answer holds only for the test that she was shown.

pub action ask_if_reopened(valve: Valve) {
  skip if running

  question = "Have you reopened valve {valve}?"
  detail = "Once a valve is reopened, no more drops are scored."
  :yes(asked_about) = await ask(question, detail, "It's open", "Still shut") else return
  reopen(valve, asked_about: asked_about)
}

pub action ask_to_take_back(valve: Valve) {
  skip if running

  question = "Take back valve {valve}?"
  detail =
    "Only do this if valve {valve} is open. It leaves the count, along with any reading for it."
  :yes(asked_about) = await ask(question, detail, "It's open", "Keep it") else return
  _ = save(:take_back(valve), asked_about: asked_about)
  close_keypad()
}

pub action ask_to_scrap() {
  skip if running

  detail = "Its readings will be gone for good, and there'll be no report."
  answer = await ask("Scrap this test?", detail, "Scrap it", "Keep it", is_destructive: true)
  :yes(asked_about) = answer else return
  if save(:scrap, asked_about: asked_about) { state.reset_screen() }
}
