// The water's surface, whose slope decides how each fork divides. The bay works like a network of
// resistors: the river pushes in at one end, the sea holds the other at zero, and water passes
// between two cells in proportion to the drop and to how easily it runs in both.
import vectors { vec2 }
import ./fork { Outlets }
import ./grid { Cell, Place }

// The river can back up this far behind a dam, which is over any embankment but below the hills.
const highest_level = 3.0

// A little seeps through dry ground, which gives it the waterline of its wet neighbors.
const seepage = 0.002

// Moving a level a little past its goal makes the whole surface settle several times sooner.
const overshoot = 1.6

// `level` is in meters above the sea. `ease` is the depth, less whatever slows the water there.
pub data Water { level: F64 = 0.0, ease: F64 }

pub fn Water.at_rest(height: F64) -> Water { Water { ease: max(-height, seepage) } }

// The ease lags behind the depth, since the two would otherwise chase each other up and down.
pub fn Water.follow_depth(edit self, height: F64, smoothness: F64) {
  @ease += 0.1 * (max((@level - height) * smoothness, seepage) - @ease)
}

pub fn Water.rise(edit self, meters: F64) { @level = min(@level + meters, highest_level) }

// Moves one cell's level toward where as much would leave as enters, or is pushed in.
pub inline fn find_level(edit waters: [Water], cell: Cell, push: F64) {
  var weighted = push / waters[cell].ease, total = 0.0
  for neighbor in grid.neighbors(cell) {
    weighted += waters[neighbor].ease * waters[neighbor].level
    total += waters[neighbor].ease
  }

  level = waters[cell].level
  waters[cell].level = (level + overshoot * (weighted / total - level)).clamp(0.0, highest_level)
}

// Water only runs down its own surface, and never onto ground that stands above it.
pub fn Water.runs_to(self, other: Water, other_height: F64) -> Bool {
  other.level < @level and other_height < @level
}

pub fn outlets(waters: [Water], cell: Cell, height_of: fn(Cell) -> F64) -> Outlets {
  require not grid.is_edge(cell)

  // No side is open uphill, or onto ground that stands above the water.
  claim every side, neighbor in grid.neighbors(cell) {
    if result[side] > 0 {
      waters[neighbor].level < waters[cell].level and height_of(neighbor) < waters[cell].level
    }
  }

  level = waters[cell].level
  var pulls = [0.0; 6], total = 0.0
  for side, neighbor in grid.neighbors(cell) {
    if waters[cell].runs_to(waters[neighbor], height_of(neighbor)) {
      pulls[side] = (level - waters[neighbor].level) * waters[neighbor].ease
      total += pulls[side]
    }
  }

  var found: Outlets = [0; 6]
  if total == 0.0 { return found }
  scale = 10_000.0 / total
  for side in 0..6 {
    found[side] = u16((pulls[side] * scale).to_int_clamped(0, 10_000))
  }

  found
}

// The mean direction in which water leaves. It's shorter where the water spreads out.
pub fn heading(sides: Outlets) -> Place {
  var sum = vec2(0.0, 0.0)
  for side, draw in sides { sum += grid.directions[side] * F64(draw) }
  sum / F64(max(fork.total_draw(sides), 1))
}
