import ./advice
import ./district { Stretch, Valve }
import ./progress { position_of }
import ./streets { street_of }
import ./tally { Tally }

const homes_per_house = 20
const house_spacing = 15

// A valve on the map is a second way to press its button, so the keyboard doesn't stop at it.
pub view DistrictMap(night: Tally, on.press: Valve) {
  live shut = night.shut_valves()
  live suspects: List<Stretch> = if advice.advise(night) is :listen(score) {
    score.stretches
  } else {
    []
  }

  <svg
    class="map"
    viewBox="0 0 380 262"
    role="img"
    aria-label="The mains and valves of {district.name}"
  >
    for stretch in Stretch.all {
      <Main
        stretch={stretch}
        has_water={stretch.has_water(@shut)}
        is_suspect={@suspects.has(stretch)}
      />
    }
    <Meter/>
    for valve in district.valves {
      street = street_of(district.stretch_behind(valve))
      <g
        class="marker {position_of(night, valve).name}"
        transform="translate({street.x} {street.y})"
        role="presentation"
        on.click={on.press(valve)}
      >
        <circle class="reach" r="24"/>
        <circle r="13"/>
        <text y="5.5">"{valve}"</text>
      </g>
    }
  </svg>
}

view Main(stretch: Stretch, has_water: Bool, is_suspect: Bool) {
  street = street_of(stretch)
  houses = stretch.homes.ceil_div(homes_per_house)
  first_house = street.middle - (houses - 1) * house_spacing / 2

  <g class="main" class.dry={not has_water} class.suspect={is_suspect}>
    if is_suspect { <path class="glow" d={street.pipe}/> }
    <path class="pipe" d={street.pipe}/>
    if has_water { <path class="current" d={street.pipe}/> }
    <text x={street.middle} y={street.y - 10}>{stretch.street}</text>
    for house in 0..houses {
      <path
        class="house"
        d="M{first_house + house * house_spacing} {street.y + 8} l4.5 4 v6 h-9 v-6 z"
      />
    }
  </g>
}

view Meter() {
  inlet = street_of(:tower_road)

  <g class="inlet" transform="translate({inlet.x} {inlet.y})">
    <rect x="-14" y="-14" width="28" height="28" rx="7"/>
    <path d="M-7 6 a8.5 8.5 0 1 1 14 0 M0 2 l4 -5"/>
    <text y="30">"Meter"</text>
  </g>
}
