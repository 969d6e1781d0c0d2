// The water column has two measures. A depth is in meters, and a `y` is in the units that things
// are drawn in. Most of the life is near the top, so a meter there takes up far more room.

pub const floor_depth = 7000

pub type Depth = Int where 0 <= it <= floor_depth

// The column is cut into bands, which are all drawn the same height.
const band_edges: List<Depth> = [
  0, 50, 100, 150, 200, 300, 400, 500, 600, 700, 800, 900, 1000, 1500, 2000, 2500, 3000, 4000, 5000,
  6000, floor_depth,
]

const band_count = band_edges.size - 1
const band_height = 600.0

pub const floor_y = band_height * F64(band_count)

pub table Zone | label: Str | top: Depth | bottom: Depth {
  sunlit       | "Sunlit"   | 0          | 200
  twilight     | "Twilight" | 200        | 1000
  midnight     | "Midnight" | 1000       | 3000
  abyss        | "Abyss"    | 3000       | 5000
  trench       | "Trench"   | 5000       | floor_depth
}

pub fn zone_at(depth: Depth) -> Zone {
  Zone.all.first_where(zone => depth < zone.bottom) else :trench
}

// The floor itself belongs to the last band.
pub fn band_at(depth: Depth) -> Int {
  claim 0 <= result < band_count and band_edges[result] <= depth
  claim depth < band_edges[result + 1] or result == band_count - 1

  band_edges[1..band_count].count(edge => edge <= depth)
}

pub fn y_at(depth: Depth) -> F64 {
  claim 0.0 <= result <= 12000.0 and (meters_at(result) - F64(depth)).abs() <= 0.01

  band = band_at(depth)
  (top, bottom) = (band_edges[band], band_edges[band + 1])
  band_height * F64(band) + band_height * F64(depth - top) / F64(bottom - top)
}

// The scale again, worded without the bands.
spec fn meters_at(y: F64) -> F64 {
  if y <= 2400.0 { return y / 12.0 }
  if y <= 7200.0 { return 200.0 + (y - 2400.0) / 6.0 }
  if y <= 9600.0 { 1000.0 + (y - 7200.0) / 1.2 } else { 3000.0 + (y - 9600.0) / 0.6 }
}

// Anything above the surface is at depth 0, and anything under the floor is on it.
pub fn depth_at(y: F64) -> Depth {
  // From the surface to the floor, it's right to the nearest meter.
  claim if 0.0 <= y <= 12000.0 { (F64(result) - meters_at(y)).abs() <= 0.51 }

  bands = y / band_height
  band = bands.floor().to_int_clamped(0, band_count - 1)
  (top, bottom) = (band_edges[band], band_edges[band + 1])
  meters = F64(top) + F64(bottom - top) * (bands - F64(band))
  prove if 0.0 <= y <= 12000.0 { F64(band) <= bands <= F64(band) + 1.000001 }
  prove if 0.0 <= y <= 12000.0 { (meters - meters_at(y)).abs() <= 0.005 } by { cases band }
  meters.round().to_int_clamped(0, floor_depth)
}

pub fn percent_down(depth: Depth) -> F64 { (y_at(depth) * 100.0 / floor_y).round_to(2) }

pub fn depth_text(depth: Depth) -> Text { "{depth.with_commas()} m" }
