// The district is invented. Its mains form a tree, so water has one route from the inlet meter to
// each stretch.
import json { Json }

pub const name = "Heron Reach"

// Valves are numbered from the far end, which is the order to shut them in.
pub type Valve = Int where 1 <= it <= 8

pub const valves: List<Valve> = [1, 2, 3, 4, 5, 6, 7, 8]

// A route lists the valves that water passes on its way from the meter.
pub table Stretch | street: Str     | metres: Int | homes: Int | route: [Valve] {
  larkfield       | "Larkfield"     | 420         | 38         | [8, 6, 4, 3, 1]
  quarry_close    | "Quarry Close"  | 180         | 24         | [8, 6, 4, 3, 2]
  beacon_hill     | "Beacon Hill"   | 560         | 61         | [8, 6, 4, 3]
  orchard_way     | "Orchard Way"   | 480         | 72         | [8, 6, 4]
  mill_lane       | "Mill Lane"     | 400         | 45         | [8, 6, 5]
  church_street   | "Church Street" | 620         | 96         | [8, 6]
  wharf_side      | "Wharf Side"    | 350         | 130        | [8, 7]
  high_street     | "High Street"   | 840         | 118        | [8]
  tower_road      | "Tower Road"    | 300         | 16         | []
}

pub Stretch is Json

// Returns the stretch that begins at a valve.
pub fn stretch_behind(valve: Valve) -> Stretch {
  claim result.route.last() == valve

  Stretch.all[valve - 1]
}

pub fn Stretch.has_water(self, shut: [Valve]) -> Bool { not shut.any(valve => @route.has(valve)) }

pub fn homes_without_water(shut: [Valve]) -> Int {
  Stretch.all.filter(stretch => not stretch.has_water(shut)).sum(stretch => stretch.homes)
}
