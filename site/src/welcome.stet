import ./state

pub view Welcome() {
  <section class="screen welcome">
    <h2>"Find the street that's leaking"</h2>
    <p class="quiet">
      "Shut the valves one by one, from the far end, and enter the inlet flow after each. "
      "The tally tells you where to listen."
    </p>
    <div class="actions">
      <button class="big primary" on.click={state.open_keypad(0)}>"Start the test"</button>
    </div>
  </section>
}
