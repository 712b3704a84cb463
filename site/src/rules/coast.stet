// The bay as it is in the first year: hills on three sides, a fringe of old marsh, a few islands
// that are left from an earlier delta, and the open sea to the south.
import shading
import vectors { vec2 }
import ./fork { Sediment, whole_liters }
import ./grid { Cell, Place }
import ./ground { Ground, liters_per_meter }

const middle = 80.0

// The river enters the map by these cells, and leaves its banks at `mouth`.
pub const inlets: List<Cell> = List.filled_by(5, k => grid.columns + 78 + k)
pub const mouth: Place = vec2(78.0, 28.0)

// Its bed runs straight from here on, and shoals.
const last_bend_y = 21.0

pub const islands: [Place; 5] = [
  vec2(29.0, 50.0),
  vec2(51.0, 78.0),
  vec2(91.0, 87.0),
  vec2(126.0, 63.0),
  vec2(116.0, 29.0),
]

pub fn ground_at(place: Place, seed: u32) -> Ground {
  land = if from_shore(place, seed) < 0.0 { hills(place, seed) } else { bay_floor(place, seed) }
  clay = with_river(land, place)
  beyond_shelter = (place - vec2(middle, 36.0)).length() - 64.0
  Ground {
    clay,
    resting_height: clay,
    smoothness: 1.0 + 0.5 * bumps(place, 4.0, seed),
    swell: max(beyond_shelter, 0.0) / 8.0,
  }
}

// What the river laid down before the first year.
pub fn old_sediment_at(place: Place, seed: u32) -> Sediment {
  is_in_river = from_river(place) < 3.5 and place.y < mouth.y
  if is_in_river or from_shore(place, seed) < 0.0 { return Sediment {} }

  bottom = ground_at(place, seed)
  from_fringe = from_shore(place, seed) - 3.0 + bottom.swell * 14.0
  var from_marsh = min(from_fringe, from_river(place) + place.y * 0.7 - 19.0)
  for island in islands {
    from_marsh = min(from_marsh, (place - island).length() - 5.0)
  }

  from_marsh += 5.0 * bumps(place, 5.0, seed) + 2.5 * bumps(place, 2.0, seed)

  top = min(0.15 + 0.4 * bumps(place, 3.0, seed), -0.2 - from_marsh * 0.13)
  marsh = top - max(from_marsh, 0.0) * 0.15
  liters = (max(marsh, mouth_bar(place, seed)) - bottom.clay) * liters_per_meter
  Sediment { sand: whole_liters(liters * 0.2), mud: whole_liters(liters * 0.8) }
}

// The river and its banks, above the head of the bay.
pub fn is_in_valley(place: Place) -> Bool { place.y < 8.0 and from_river(place) < 4.0 }

// How many years old that ground is. Only what's around the river's mouth is young.
pub fn age_at(place: Place) -> Int {
  (((place - mouth - vec2(0.0, 3.0)).length() - 16.0) * 2.5).to_int_clamped(0, 30)
}

// A guess at the water's level, from which it can settle much sooner than from a flat one.
pub fn likely_level_at(place: Place) -> F64 {
  0.025 * max((85.0 / ((place - mouth).length() + 1.0)).ln(), 0.0)
}

// The height of the shoal off the river's mouth, which is about to surface.
fn mouth_bar(place: Place, seed: u32) -> F64 {
  off_crest = ((place - mouth).length() - 12.0) / 8.0
  -0.55 - off_crest.powi(4) + 1.4 * bumps(place, 3.5, seed)
}

// This is roughly a distance, and is negative inland.
fn from_shore(place: Place, seed: u32) -> F64 {
  aside = (place.x - middle).abs() / middle
  shore_y = 10.0 + 4.0 * aside + 66.0 * aside.powi(6)
  steepness = 5.0 * aside.powi(5)
  (place.y - shore_y) / (1.0 + steepness * steepness).sqrt() + 7.0 * bumps(place, 9.0, seed)
}

fn hills(place: Place, seed: u32) -> F64 {
  inland = -from_shore(place, seed)
  min(inland * 1.5, 5.0) + inland * (0.5 + 0.8 * bumps(place, 6.0, seed))
}

fn bay_floor(place: Place, seed: u32) -> F64 {
  from_head = vec2((place.x - middle) * 0.8, place.y - 7.0).length()
  shelf_edge = 4.0 * (max(from_head - 80.0, 0.0) / 30.0).powi(2)
  depth = 1.0 + from_head / 100.0 + 0.5 * bumps(place, 7.0, seed) + shelf_edge
  -0.6 - (depth - 0.6) * (from_shore(place, seed) / 20.0).clamp(0.0, 1.0)
}

fn from_river(place: Place) -> F64 {
  bend = 2.2 * (min(place.y, last_bend_y) * 0.225).sin()
  (place.x - middle - 0.3 - bend).abs()
}

// Carves the river's bed, which fades into the bay's floor beyond the mouth.
fn with_river(land: F64, place: Place) -> F64 {
  // The top row is a wall, or the river would run straight back off the map.
  if place.y == 0.0 { return max(land, 5.0) }

  bed = -3.4 + 0.2 * max(place.y - last_bend_y, 0.0)
  min(land, bed + 2.0 * max(from_river(place) - 2.0, 0.0).powi(2))
}

// Smooth noise from -0.5 to 0.5, whose bumps are about `size` apart.
fn bumps(place: Place, size: F64, seed: u32) -> F64 {
  shift = vec2(F64(seed % 97) * 13.0, F64(seed % 89) * 17.0 + size * 31.0)
  F64(shading.noise((place / size + shift).to_f32())) - 0.5
}
