import ./district { Valve }
import ./state

pub view Valves() {
  <section class="screen">
    if state.night.is_started() {
      <h2>"Tap the valve you've just shut"</h2>
      <div class="valves">
        for valve in district.valves { <ValveButton valve={valve}/> }
      </div>
    }
    if state.night.needs_reading() {
      <button class="big primary" on.click={state.open_keypad(state.night.readings.size)}>
        if state.night.is_started() { "Enter reading" } else { "Start the test" }
      </button>
    }
  </section>
}

view ValveButton(valve: Valve) {
  status: HtmlName = if state.shut_valves.has(valve) { "shut" } else { "open" }

  <button class="big valve {status}" id="valve-{valve}" on.click={state.shut(valve)}>
    <strong><span class="sr-only">"Valve "</span>"{valve}"</strong>
    <span class="street">{district.stretch_behind(valve).street}</span>
    <small>{status}</small>
  </button>
}
