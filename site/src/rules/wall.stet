// An embankment gives way only to water that pours over it. That's a current where the river still
// runs, and otherwise a pond's own fall. Either one wears it by `Ground.wash_out`.
import ./coast
import ./delta { Delta }
import ./grid { Cell }
import ./pond { Drainage }
import ./silt { Stream }
import ./water { Water }

// A smaller fall than this, in meters, is only the slope of a pond's own surface.
const least_fall = 0.1

// Water that pours over a wall wears its far side too, though the level there is lower.
pub fn is_worn_by_current(delta: Delta, cell: Cell, stream: Stream) -> Bool {
  require not grid.is_edge(cell)

  stream.can_erode()
    and delta.grounds[cell].has_embankment()
    and grid.neighbors(cell).any(other => delta.waters[other].level > delta.height(cell))
}

// The river dies away in a pond, so no current reaches a wall that has no way to the sea beyond it.
pub fn is_worn_by_pond(delta: Delta, cell: Cell, drainage: Drainage, heights: [F64]) -> Bool {
  drainage != :open
    and delta.grounds[cell].has_embankment()
    and not grid.is_edge(cell)
    and pours_over(cell, delta.waters, heights)
}

// Whether the water on one side of a cell tops it, and has a fall on another.
fn pours_over(cell: Cell, waters: [Water], heights: [F64]) -> Bool {
  require not grid.is_edge(cell)

  around = grid.neighbors(cell)
  around.any(above => {
    // A level can leap for a tick as dry ground floods, but no pond is higher than its river.
    level = min(waters[above].level, waters[coast.inlets[0]].level)
    level > max(heights[above], heights[cell])
      and around.any(below => max(waters[below].level, heights[below]) < level - least_fall)
  })
}
