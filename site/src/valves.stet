import icons { Icon }
import ./district { Valve }
import ./overlays
import ./progress { Stage, position_of }
import ./scores
import ./state
import ./taps

pub view Valves() {
  <section class="screen">
    if state.stage == :finished and state.practice_leak is some(leak) {
      <h2>"The leak was on {leak.street}"</h2>
    } else {
      <h2>{prompt(state.stage, state.suggested_valve is not none)}</h2>
    }
    <div class="valves">
      for valve in district.valves { <ValveButton valve={valve}/> }
    </div>
    <div class="actions"><Actions/></div>
  </section>
}

fn prompt(stage: Stage, has_more: Bool) -> Text {
  match stage {
    :unstarted => "Begin with every valve open"
    :shutting if has_more => "Tap the valve you've just shut"
    :shutting => "There's nothing left to cut off"
    :waiting(valve) => "Valve {valve} needs its reading"
    :too_soon(valve) => "No reading while valve {valve} is shut"
    :reopening if has_more => "Tap each valve as you reopen it"
    :reopening => "Every valve is open again"
    :finished => "Finished, with every valve open"
  }
}

view ValveButton(valve: Valve) {
  position = position_of(state.night, valve)

  <button
    id="valve-{valve}"
    class="big valve {position.name}"
    aria-current={if state.suggested_valve == valve { "step" } else { "false" }}
    on.click={taps.press_valve(valve)}
  >
    <span class="sr-only">"Valve "</span>
    <strong>"{valve} "</strong>
    <span class="street">"{district.stretch_behind(valve).street} "</span>
    <small>{position.name}</small>
    if scores.all_scores(state.night).any(score => score.valve == valve and score.has_risen()) {
      <span class="flag" role="img" aria-label="The flow rose"><Icon name={icons.flag}/></span>
    }
  </button>
}

view Actions() {
  match state.stage {
    :shutting if state.shut_valves.is_empty() => <button class="big" on.click={taps.finish()}>
      "Finish the test"
    </button>
    :shutting => <StartReopening is_next={state.suggested_valve is none}/>
    :waiting(_) => {
      <StartReopening is_next={false}/>
      <button
        class="big primary"
        on.click={overlays.open_keypad(:reading(state.night.readings.size))}
      >
        "Enter reading"
      </button>
    }
    :too_soon(valve) => {
      <StartReopening is_next={false}/>
      <button class="big primary" on.click={taps.ask_to_take_back(valve)}>
        "Take back valve {valve}"
      </button>
    }
    :reopening => {
      if state.night.is_stepping() {
        <button class="big" on.click={state.choose_to_reopen(false)}>"Keep testing"</button>
      }
      if state.night.due_return() is some(index) {
        <button class="big" on.click={overlays.open_keypad(:return_flow(index))}>
          "Enter flow"
        </button>
      }
      <Finish/>
    }
    :finished => {
      <button class="big" on.click={taps.begin_new_test()}>"New test"</button>
      <button class="big primary" on.click={overlays.open_report(state.night)}>
        "See the report"
      </button>
    }
    :unstarted => {}
  }
}

view StartReopening(is_next: Bool) {
  <button class="big" class.primary={is_next} on.click={state.choose_to_reopen(true)}>
    "Start reopening"
  </button>
}

view Finish() {
  left = state.shut_valves.size

  <button class="big primary" disabled={left > 0} on.click={taps.finish()}>
    if left > 0 { "Reopen {left} to finish" } else { "Finish the test" }
  </button>
}
