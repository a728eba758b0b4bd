// Where each stretch is drawn on the map, which is a diagram and isn't to scale.
import ./district { Stretch }

// A stretch begins at (x, y), where its valve is. Its name and its houses are centered on `middle`.
pub data Street { x: Int, y: Int, middle: Int, pipe: Literal }

pub table street_of(stretch: Stretch) -> Street {
  :larkfield     => Street { x: 142, y: 28, middle: 70, pipe: "M142 28 H14" }
  :quarry_close  => Street { x: 142, y: 80, middle: 78, pipe: "M142 80 H34" }
  :beacon_hill   => Street { x: 328, y: 28, middle: 254, pipe: "M328 28 H142 M186 28 V60 q0 20 -20 20 H142" }
  :orchard_way   => Street { x: 228, y: 80, middle: 300, pipe: "M228 80 H346 q20 0 20 -20 V48 q0 -20 -20 -20 H328" }
  :mill_lane     => Street { x: 142, y: 132, middle: 70, pipe: "M142 132 H14" }
  :church_street => Street { x: 328, y: 132, middle: 260, pipe: "M328 132 H142 M198 132 V100 q0 -20 20 -20 H228" }
  :wharf_side    => Street { x: 228, y: 236, middle: 304, pipe: "M228 236 H366" }
  :high_street   => Street { x: 156, y: 184, middle: 274, pipe: "M156 184 H346 q20 0 20 -20 V152 q0 -20 -20 -20 H328 M192 184 V216 q0 20 20 20 H228" }
  :tower_road    => Street { x: 24, y: 184, middle: 90, pipe: "M24 184 H156" }
}
