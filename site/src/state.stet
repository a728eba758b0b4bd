// The test that's under way, and the one way to change it. taps.stet says what each tap does.
import storage
import widgets/dialog
import widgets/toasts
import ./notebook { Change, Notebook }
import ./overlays
import ./progress { next_valve, stage_of }

// The `:unsent` area outlasts a killed browser, which mustn't forget a shut valve. Stet's
// notice of a failed save would cover the keypad, so the counter has a warning of its own.
live saved = storage.slot(
  "step-test",
  Notebook {},
  area: :unsent,
  shows_notice: false,
  on.outside_change: reset_screen(),
)

pub live night = @saved.value.current
pub live earlier = @saved.value.earlier
pub live practice_leak = @saved.value.practice_leak
pub live is_count_lost = @saved.is_unreadable and not @night.is_started()
pub live is_unsaved = @saved.has_failed
pub live shut_valves = @night.shut_valves()
pub live stage = stage_of(@night, @chose_to_reopen)
pub live suggested_valve = next_valve(@night, @stage)

var chose_to_reopen = false

// These two are functions so that the claims in app.stet can ask what they returned.
pub fn is_reopening() -> Bool { @stage == :reopening }

pub fn is_count_known() -> Bool { not @is_count_lost }

pub fn choose_to_reopen(is_chosen: Bool) {
  @chose_to_reopen = is_chosen
  overlays.settle()
}

// What she was in the middle of may no longer apply, as when another tab has changed the test.
pub fn reset_screen() {
  @chose_to_reopen = false
  overlays.close_report()
  overlays.close_keypad()
}

// Nothing else may write to the store. A change is about the notebook that's on her screen, or the
// one that she was asked about, and `Notebook.apply` decides what to do if that has moved on.
pub fn save(change: Change, asked_about: Notebook? = none) -> Bool {
  now = Clock.now()
  shown = asked_about else @saved.value
  is_taken = @saved.change(it => it.apply(change, shown, now))
  if not is_taken { tell_of_refusal(change) }
  is_taken
}

// The screen offers only changes that are allowed, so a refusal is always another tab's doing.
fn tell_of_refusal(change: Change) {
  reason = "Another tab has changed the test."
  match change {
    // The other tab has counted this valve already, which is all that she wanted.
    :shut(valve) | :mark_still_shut(valve) if @shut_valves.has(valve) => {}
    :shut(valve) | :mark_still_shut(valve) => {
      toasts.show("Valve {valve} isn't counted as shut. {reason}")
      overlays.settle()
    }
    else => toasts.show("That wasn't saved. {reason}")
  }
}

// Another tab may save while a question is up, and the screen behind it keeps up with that. So a
// yes holds the notebook as it stood when she was asked, to pass to `save`.
pub type Answer = yes(asked_about: Notebook) | no

pub fn ask(question: Str, detail: Str, yes: Str, no: Str, is_destructive: Bool = false) -> Answer {
  claim result is :no or result == :yes(old @saved.value)

  asked_about = @saved.value
  overlays.settle()
  is_yes = await dialog.confirm(
    question,
    detail: detail,
    accept: yes,
    decline: no,
    is_destructive: is_destructive,
  )
  overlays.settle()
  if is_yes { :yes(asked_about) } else { :no }
}
