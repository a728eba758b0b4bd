import ./overlays
import ./report
import ./state
import ./taps
import ./verdict { verdict_of }

pub view Welcome() {
  <section class="screen welcome">
    if state.is_count_lost {
      <p class="alert warning" role="alert">
        "The saved test can't be read, so the count is lost. Check every valve by hand."
      </p>
    }
    <h2>"Find the street that's leaking"</h2>
    <p class="quiet">
      "Shut the valves one by one, from the far end, and enter the inlet flow after each. "
      "The tally tells you where to listen."
    </p>
    <div class="actions">
      <button class="big" on.click={taps.start_practice()}>"Practice run"</button>
      <button class="big primary" on.click={taps.start_test()}>"Start the test"</button>
    </div>
    if not state.earlier.is_empty() { <EarlierTests/> }
  </section>
}

view EarlierTests() {
  <h3>"Earlier tests"</h3>
  for at, night in state.earlier.reversed() key at {
    <button class="big earlier" on.click={overlays.open_report(night)}>
      <span>{verdict_of(night).headline}</span>
      <small>{report.date_of(night)}</small>
    </button>
  }
}
