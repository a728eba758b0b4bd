import router
import site
import widgets/dialog
import widgets/tabs
import widgets/toasts
import ./awake
import ./banner { Banner }
import ./counter { Counter }
import ./district { Valve }
import ./district_map { DistrictMap }
import ./keypad { Keypad }
import ./notebook { Notebook }
import ./overlays
import ./ranking { Ranking }
import ./readings { Readings }
import ./report { Report }
import ./state
import ./taps
import ./valves { Valves }
import ./welcome { Welcome }

// There may be little or no signal in the street. An address that isn't listed would wait for it.
const config = site.Config { base: "./", offline: site.Offline { routes: ["", "index.html"] } }

// These three bind every tap, even on a button that's added later. The first leaves no way round
// the claims of `Notebook.apply`.
claim never uses Storage except [Storage.get, state.save]

// Unless she's reopening, a valve leaves the count only once she has said that it's open. No test
// is scrapped until she has said so.
claim before state.save(change) {
  match change {
    :take_back(valve) =>
      dialog.confirm("Take back valve {valve}?", accept: "It's open") returned true
    :reopen(valve) => state.is_reopening returned true
      or dialog.confirm("Have you reopened valve {valve}?", accept: "It's open") returned true
    :mark_still_shut(valve) =>
      dialog.confirm("Is valve {valve} still shut?", accept: "Still shut") returned true
    :scrap => dialog.confirm("Scrap this test?", accept: "Scrap it") returned true
    else => true
  }
}

// Unless it puts a valve in the count, her answer is about the notebook as it stood when she was
// asked. `Notebook.apply` refuses it if that has changed.
claim before state.save(change, asked_about) {
  match change {
    :take_back(_) | :scrap => is_from_a_question(asked_about)
    :reopen(_) => state.is_reopening returned true or is_from_a_question(asked_about)
    :set_practice(_) => state.is_count_known returned true or is_from_a_question(asked_about)
    else => true
  }
}

spec fn is_from_a_question(asked_about: Notebook?) -> Bool {
  asked_about is some(book) and state.ask returned :yes(book)
}

table Screen | label: Str {
  valves     | "Valves"
  ranking    | "Ranking"
  readings   | "Readings"
}

var screen = Screen.valves

live screen_lock = awake.keep_awake(not state.shut_valves.is_empty())

// This matters only on a phone, since a wide window always shows the map.
live has_room_for_map = overlays.keypad is none and @screen == :valves

// A practice is never kept, so only the current test can be one. She can still open an earlier
// test's report while a practice waits for its starting flow.
live is_report_of_practice = state.practice_leak is not none and overlays.reported == state.night

// The map's valves are small, so one never leaves the count without a question.
fn press_on_map(valve: Valve) {
  @screen = :valves
  if state.shut_valves.has(valve) { taps.ask_if_reopened(valve) } else { taps.press_valve(valve) }
}

// A test is scrapped from Readings, and perhaps by another tab.
task open_each_test_on_valves {
  run while state.stage == :unstarted

  @screen = :valves
}

task show_each_screen_from_its_top {
  restart on @screen, overlays.keypad

  Window.scroll_to("top")
}

task ask_before_losing_the_count {
  run while state.is_unsaved

  await router.ask_before_leaving("This phone hasn't saved the test. Leave anyway?")
}

view Page() {
  <div id="top" class="app dark" class.settling={overlays.settle.running}>
    <Counter/>
    <main class.with-map={@has_room_for_map} class.under-way={state.stage != :unstarted}>
      <div class="map-frame"><DistrictMap night={state.night} on.press={press_on_map(value)}/></div>
      <div class="screen work" tabindex="-1">
        if overlays.keypad is some(entry) {
          <Keypad key={entry} entry={entry}/>
        } else if state.stage != :unstarted {
          <Screens/>
        } else {
          <Welcome/>
        }
      </div>
    </main>
    if overlays.reported is some(night) {
      <Report
        night={night}
        is_practice={@is_report_of_practice}
        on.close={overlays.close_report()}
      />
    }
    if overlays.valve_to_open is some(valve) {
      <OpenAgain valve={valve} on.close={overlays.close_notice()}/>
    }
    <dialog.ConfirmDialog/>
    <toasts.ToastList/>
  </div>
}

view OpenAgain(valve: Valve, on.close) {
  <dialog.AlertDialog class="open-again" aria-labelledby="open-again" on.close={on.close()}>
    <h2 id="open-again">"Open valve {valve} again"</h2>
    <p>"The starting flow needs every valve open. Valve {valve} isn't in the count."</p>
    <div class="actions">
      <button class="big primary" on.click={on.close()}>"It's open"</button>
    </div>
  </dialog.AlertDialog>
}

view Screens() {
  <Banner/>
  <tabs.Panel id="screens" class="screen">
    match @screen {
      :valves => <Valves/>
      :ranking => <Ranking/>
      :readings => <Readings/>
    }
  </tabs.Panel>
  <tabs.Tabs
    id="screens"
    class="tab-bar"
    aria-label="Screens"
    items={Screen.all}
    selected={@screen}
    on.select={@screen = value}
  >
    view label(tab) { {tab.label} }
  </tabs.Tabs>
}
