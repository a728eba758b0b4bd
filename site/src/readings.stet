import icons { Icon }
import ./overlays
import ./scores
import ./staircase { Staircase }
import ./state
import ./tally { Reading }
import ./taps
import ./words

pub view Readings() {
  <section class="screen">
    <div class="summary"><Staircase night={state.night}/><Balance/></div>
    <h2>"Tap a reading to correct it"</h2>
    <ol>
      for index, reading in state.night.readings key index {
        <li><Row index={index} reading={reading}/><ReturnFlow index={index}/></li>
      }
    </ol>
    if state.night.is_stepping() and state.night.closures.last() is some(latest) {
      <button class="big" on.click={taps.ask_to_take_back(latest.valve)}>
        "Take back valve {latest.valve}"
      </button>
    }
    <Scrap/>
  </section>
}

view Balance() {
  start = state.night.readings.first() else return
  latest = state.night.readings.last() else return

  <dl class="balance">
    <div><dt>"All drops"</dt><dd>{words.flow_figure(scores.total_drop(state.night))}</dd></div>
    <div><dt>"Latest"</dt><dd>"{latest}"</dd></div>
    <div><dt>"Start, m³/h"</dt><dd>"{start}"</dd></div>
  </dl>
}

view Row(index: Size, reading: Reading) {
  score: scores.Score? = if index > 0 { scores.score_at(state.night, index - 1) } else { none }

  <button class="big reading" id="reading-{index}" on.click={overlays.open_keypad(:reading(index))}>
    <span>{words.reading_name(state.night, index)}</span>
    <strong>"{reading}"</strong>
    if score is some(drop) {
      <small>{words.place(drop)}</small>
      <small class.flagged={drop.has_risen()}>
        if drop.has_risen() { <Icon name={icons.flag}/> }
        {words.change(drop.flow)}
      </small>
    } else {
      <small>"Every valve open"</small>
      <small>"m³/h"</small>
    }
  </button>
}

view ReturnFlow(index: Size) {
  flow = state.night.return_flows.get(index) else return

  <button
    class="big return-flow"
    id="return-{index}"
    on.click={overlays.open_keypad(:return_flow(index))}
  >
    <Icon name={icons.corner_down_right}/>
    <span>"{words.return_name(index)} "</span>
    <strong>"{flow}"</strong>
  </button>
}

view Scrap() {
  live is_any_shut = not state.shut_valves.is_empty()

  <div class="scrap">
    if @is_any_shut {
      <p class="quiet">"Reopen every valve before you scrap this test."</p>
    }
    <button class="big" disabled={@is_any_shut} on.click={taps.ask_to_scrap()}>
      "Scrap this test"
    </button>
  </div>
}
