import widgets/dialog
import widgets/tabs
import widgets/toasts
import ./counter { Counter }
import ./keypad { Keypad }
import ./ranking { Ranking }
import ./readings { Readings }
import ./state
import ./valves { Valves }
import ./verdict { Verdict }

table Screen | label: Str {
  valves     | "Valves"
  ranking    | "Ranking"
  readings   | "Readings"
}

var screen = Screen.valves

view Page() {
  <div class="app dark" class.settling={state.settle.running}>
    <Counter/>
    <main>
      if state.keypad is some(index) {
        <Keypad key={index} index={index}/>
      } else if state.night.is_started() {
        <Screens/>
      } else {
        <Valves/>
      }
    </main>
    <dialog.ConfirmDialog/>
    <toasts.ToastList/>
  </div>
}

view Screens() {
  <Verdict/>
  <tabs.Panel id="screens" class="screen">
    match @screen {
      :valves => <Valves/>
      :ranking => <Ranking/>
      :readings => <Readings/>
    }
  </tabs.Panel>
  <tabs.Tabs
    id="screens"
    class="tab-bar"
    aria-label="Screens"
    items={Screen.all}
    selected={@screen}
    on.select={@screen = value}
  >
    view label(tab) { {tab.label} }
  </tabs.Tabs>
}
