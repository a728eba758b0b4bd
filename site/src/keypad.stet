import icons { Icon }
import ./overlays { Entry }
import ./practice
import ./state
import ./tally { Reading }
import ./taps
import ./typing
import ./words

const keys: List<Text> = ["1", "2", "3", "4", "5", "6", "7", "8", "9", ".", "0"]

// Takes a reading or a return flow, which is either due or one to correct.
pub view Keypad(entry: Entry) {
  var typed = ""
  live reading = typing.reading_of(@typed)

  fn save() { taps.save_entry(entry, @reading else return) }

  fn press_key(event: KeyEvent) {
    if event.ctrl or event.alt or event.meta { return }
    match event.key {
      "Backspace" => @typed = typing.without_last_key(@typed)
      "Escape" => overlays.close_keypad()
      else => @typed = typing.with_key(@typed, event.key)
    }
  }

  <section class="screen" aria-label="Keypad" on.keydown={press_key(event)}>
    <div class="heading">
      <div>
        match entry {
          :reading(index) => {
            <h2>{words.reading_name(state.night, index)}</h2>
            <p class="quiet"><Context index={index}/></p>
          }
          :return_flow(index) => {
            <h2>{words.return_name(index)}</h2>
            <p class="quiet"><ReturnContext index={index}/></p>
          }
        }
      </div>
      <button class="big square" aria-label="Close the keypad" on.click={overlays.close_keypad()}>
        <Icon name={icons.x}/>
      </button>
    </div>
    <Radio entry={entry}/>
    <div
      class="meter"
      role="group"
      aria-label="Flow"
      tabindex="0"
      autofocus
      on.keydown.enter={save()}
    >
      <output class.blank={@typed.is_empty()}>
        if @typed.is_empty() { "–.––" } else { {@typed} }
      </output>
      <span class="quiet">"m³/h"</span>
      if entry is :reading(index) and @reading is some(reading) {
        <Preview index={index} reading={reading}/>
      }
    </div>
    <div class="keys">
      for key in keys {
        <button class="big" on.click={@typed = typing.with_key(@typed, key)}>
          <span>{key}</span>
        </button>
      }
      <button class="big" aria-label="Delete" on.click={@typed = typing.without_last_key(@typed)}>
        <Icon name={icons.delete}/>
      </button>
    </div>
    <div class="actions">
      if entry == :reading(state.night.readings.size)
          and state.night.closures.last() is some(latest) {
        <button class="big" on.click={taps.ask_to_take_back(latest.valve)}>"Wrong valve"</button>
      }
      if entry is :return_flow(index) and state.night.due_return() == index {
        <button class="big" on.click={overlays.close_keypad()}>"Skip"</button>
      }
      <button class="big primary" disabled={@reading is none} on.click={save()}>
        "Save reading"
      </button>
    </div>
  </section>
}

view Context(index: Size) {
  if state.night.readings.get(index) is some(recorded) {
    "Correcting {recorded} m³/h"
  } else if state.night.readings.last() is some(latest) {
    "The last reading was {latest} m³/h"
  } else {
    "Read the meter with every valve open"
  }
}

view ReturnContext(index: Size) {
  if state.night.return_flows.get(index) is some(recorded) {
    "Correcting {recorded} m³/h"
  } else if state.night.readings.get(index) is some(reading) {
    "It was {reading} m³/h on the way out"
  }
}

// In a practice, this stands in for the colleague at the meter.
view Radio(entry: Entry) {
  leak = state.practice_leak else return
  index = match entry {
    :reading(at) | :return_flow(at) => at
  }

  shut = state.night.closures.map(closure => closure.valve)

  <p class="radio">
    <Icon name={icons.radio}/>
    "Sam calls: “I've got {practice.meter(leak, shut[..min(index, shut.size)])}”"
  </p>
}

// Shows the drop before it's saved, which is when a missed decimal point is easiest to notice.
view Preview(index: Size, reading: Reading) {
  before = state.night.readings.get(index - 1) else return

  <p class="preview" class.risen={reading > before}>
    if reading > before { <Icon name={icons.flag}/> }
    {words.change(before - reading)}
  </p>
}
