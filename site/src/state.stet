// The test that's under way, and what each tap does to it.
import storage
import widgets/dialog
import widgets/toasts
import ./district { Stretch, Valve }
import ./notebook { Change, Notebook }
import ./overlays { Entry, close_keypad, open_keypad }
import ./progress { next_valve, stage_of, position_of }
import ./tally { Allowance, Reading }

// The `:unsent` area outlasts a killed browser, which mustn't forget a shut valve. Stet's
// notice of a failed save would cover the keypad, so the counter has a warning of its own.
live saved = storage.slot(
  "step-test",
  Notebook {},
  area: :unsent,
  shows_notice: false,
  on.outside_change: reset_screen(),
)

pub live night = @saved.value.current
pub live earlier = @saved.value.earlier
pub live practice_leak = @saved.value.practice_leak
pub live is_count_lost = @saved.is_unreadable and not @night.is_started()
pub live is_unsaved = @saved.has_failed
pub live shut_valves = @night.shut_valves()
pub live stage = stage_of(@night, @chose_to_reopen)
pub live suggested_valve = next_valve(@night, @stage)

var chose_to_reopen = false

// What she was in the middle of may no longer apply, as when another tab has changed the test.
fn reset_screen() {
  @chose_to_reopen = false
  overlays.close_report()
  close_keypad()
}

// Nothing else may write to the store. The screen offers only changes that are allowed, so if one
// is refused, the saved test has moved on. An answer passes what `ask` returned.
fn save(change: Change, asked_about: Notebook? = none) -> Bool {
  now = Clock.now()
  shown = asked_about else @saved.value
  if @saved.change(it => it.apply(change, shown, now)) { return true }

  reason = "Another tab has changed the test."
  match change {
    :shut(valve) | :mark_still_shut(valve) => if not @shut_valves.has(valve) {
      refuse(valve, reason)
    }
    else => toasts.show("That wasn't saved. {reason}")
  }

  false
}

pub fn start_test() { start(none) }

pub fn start_practice() {
  start(district.stretch_behind(district.valves[Random.below(district.valves.size)]))
}

action start(leak: Stretch?) {
  skip if running

  var asked_about: Notebook? = none
  if not is_count_known() {
    detail = "The damaged test may have left some shut. Starting replaces it, and counts from 0."
    asked_about = await ask("Is every valve open?", detail, "All open", "Not checked") else return
  }

  if save(:set_practice(leak), asked_about: asked_about) { open_keypad(:reading(0)) }
}

pub fn save_entry(entry: Entry, flow: Reading) {
  match entry {
    :reading(index) if index < @night.readings.size => _ = save(:correct(index, flow))
    :reading(index) => _ = save(:record(index, flow))
    :return_flow(index) if @night.return_flows.has(index) => _ = save(:correct_return(index, flow))
    :return_flow(index) => _ = save(:record_return(index, flow))
  }

  close_keypad()
}

pub fn set_allowance(allowance: Allowance) { _ = save(:set_allowance(allowance)) }

pub fn press_valve(valve: Valve) {
  match (position_of(@night, valve), @stage) {
    (:reopened, _) => ask_if_still_shut(valve)
    (:shut, _) if is_reopening() => reopen(valve)
    (:shut, _) => ask_if_reopened(valve)
    (:open, :shutting) => shut(valve)
    (:open, :unstarted) => overlays.open_notice(valve)
    (:open, :waiting(other)) => ask_if_shut(valve, "Valve {other} still needs its reading.")
    (:open, :too_soon(_)) => ask_if_shut(valve, "An earlier valve has no reading.")
    (:open, :reopening) => ask_if_shut(valve, "You're reopening now.")
    (:open, :finished) => ask_if_shut(valve, "This test has finished.")
  }
}

// These two are functions so that the claims in app.stet can ask what they returned.
fn is_reopening() -> Bool { @stage == :reopening }

fn is_count_known() -> Bool { not @is_count_lost }

fn refuse(valve: Valve, reason: Str) {
  toasts.show("Valve {valve} isn't counted as shut. {reason}")
  overlays.settle()
}

fn shut(valve: Valve) {
  if not save(:shut(valve)) { return }
  if @stage is :waiting(_) { open_keypad(:reading(@night.readings.size)) } else { close_keypad() }
}

fn reopen(valve: Valve, asked_about: Notebook? = none) {
  if save(:reopen(valve), asked_about: asked_about) and @night.due_return() is some(index) {
    open_keypad(:return_flow(index))
  } else {
    close_keypad()
  }
}

pub fn choose_to_reopen(is_chosen: Bool) {
  @chose_to_reopen = is_chosen
  overlays.settle()
}

pub fn finish() {
  if save(:finish) { choose_to_reopen(false) }
}

pub fn begin_new_test() {
  if save(:begin_new_test) { reset_screen() }
}

// If she says yes, this returns the notebook that she was asked about. Another tab may have saved
// since, and the screen behind a question keeps up with it.
fn ask(question: Str, detail: Str, yes: Str, no: Str, is_destructive: Bool = false) -> Notebook? {
  claim result is none or result == old @saved.value

  asked_about = @saved.value
  overlays.settle()
  answer = await dialog.confirm(
    question,
    detail: detail,
    accept: yes,
    decline: no,
    is_destructive: is_destructive,
  )
  overlays.settle()
  if answer { asked_about } else { none }
}

fn warning_of_discards(valve: Valve) -> Text {
  going = @night.return_flows.size - @night.returns_kept_with(valve).size
  if going == 0 {
    ""
  } else {
    " That discards {going.with_noun("return flow", "return flows")}."
  }
}

action ask_if_shut(valve: Valve, why_ask: Text) {
  skip if running

  detail = "{why_ask} If valve {valve} is shut, it joins the count.{warning_of_discards(valve)}"
  if await ask("Have you shut valve {valve}?", detail, "It's shut", "It's open") is not none {
    shut(valve)
  }
}

pub action ask_if_reopened(valve: Valve) {
  skip if running

  detail = "Once a valve is reopened, no more drops are scored."
  question = "Have you reopened valve {valve}?"
  asked_about = await ask(question, detail, "It's open", "Still shut") else return
  reopen(valve, asked_about: asked_about)
}

action ask_if_still_shut(valve: Valve) {
  skip if running

  detail = "It's marked as reopened. If that was a slip, it goes back in the count."
    + warning_of_discards(valve)
  if await ask("Is valve {valve} still shut?", detail, "Still shut", "It's open") is not none {
    if save(:mark_still_shut(valve)) { choose_to_reopen(true) }

    // A wide window has the map beside the keypad, whose return flow may no longer apply.
    if overlays.keypad is some(:return_flow(_)) { close_keypad() }
  }
}

pub action ask_to_take_back(valve: Valve) {
  skip if running

  detail =
    "Only do this if valve {valve} is open. It leaves the count, along with any reading for it."
  asked_about = await ask("Take back valve {valve}?", detail, "It's open", "Keep it") else return
  _ = save(:take_back(valve), asked_about: asked_about)
  close_keypad()
}

pub action ask_to_scrap() {
  skip if running

  detail = "Its readings will be gone for good, and there'll be no report."
  question = "Scrap this test?"
  asked_about = await ask(question, detail, "Scrap it", "Keep it", is_destructive: true) else return
  if save(:scrap, asked_about: asked_about) { reset_screen() }
}
