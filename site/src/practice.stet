// A pretend inlet meter, for trying the page without a colleague or a leak.
import ./district { Stretch, Valve }
import ./tally { Flow }

const leak_litres = 1300

pub fn meter(leak: Stretch, shut: [Valve]) -> Flow {
  supplied = Stretch.all.filter(stretch => stretch.has_water(shut))
  leaking = if supplied.has(leak) { leak_litres } else { 0 }
  Flow.units((supplied.sum(ordinary_litres) + leaking) / 10)
}

// Besides what its homes use, every main weeps a little at its joints.
fn ordinary_litres(stretch: Stretch) -> Int { stretch.homes * 2 + stretch.metres / 12 }
