import widgets/relative_time { RelativeTime }
import ./district
import ./overlays
import ./state
import ./way_back

// The count of shut valves, which is the largest figure on every screen.
pub view Counter() {
  live count = state.shut_valves.size

  // The header stays in sight above an earlier test's report, and mustn't contradict that either.
  live may_be_dry = way_back.may_be_dry(overlays.reported else state.night)

  <header class.any-shut={@count > 0 or state.is_count_lost} class.may-be-dry={@may_be_dry}>
    <p class="count" role="status">
      <strong>
        if state.is_count_lost { "?" } else { "{@count}" }
      </strong>
      <span>
        if @count == 1 { " valve shut" } else { " valves shut" }
      </span>
    </p>
    <h1>
      if state.practice_leak is none {
        "{district.name} step test"
      } else {
        <mark>"Only a practice"</mark>
      }
    </h1>
    <p class="supply">
      if state.is_count_lost {
        <span class="caution">"Check every valve by hand."</span>
      } else if state.is_unsaved {
        <span class="caution" role="alert">
          "This phone can't save. Write down the shut valves."
        </span>
      } else if @may_be_dry {
        <span class="caution">"A street may still be dry"</span>
      } else if state.night.closures.first_where(closure => closure.is_shut()) is some(oldest) {
        <span>"{district.homes_without_water(state.shut_valves)} homes without water"</span>
        <span>"First shut: " <RelativeTime at={oldest.shut_at} is_past={true}/></span>
      } else {
        <span>"Every home has water"</span>
      }
    </p>
  </header>
}
