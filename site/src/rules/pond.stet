// Water that can't run down to the sea is held. That may be behind a wall, or in a dead end of a
// bay whose opening is elsewhere. It comes to rest there, and raises a pond until it finds a way
// out.
import ./delta { Delta }
import ./fork { Flow, Outlets, whole_liters }
import ./grid { Cell, cell_count }
import ./ledger
import ./river
import ./water { Water }

// This much still water raises a cell by a meter.
const water_per_meter = 500_000.0

// A pond rises as if it were this many cells larger, since a small one would otherwise leap up and
// set the surface rocking.
const steadying_cells = 500

// A trickle too small to see waits until more has gathered, which saves tracing the bay for it.
const least_inflow = 4_000

// One cell of a channel carries at least this part of the river, and at most this flow.
const least_channel_share = 0.125
const greatest_channel = 1_200_000.0

// From an `open` cell, water can run downhill all the way to the sea. Any other is `held` if it's
// under water.
pub type Drainage = open | held | dry

// The ground all around these cells is at least as high as the water in them, whatever their shape.
pub spec fn is_walled_in(cells: [Cell], waters: [Water], heights: [F64]) -> Bool {
  require waters.size == cell_count and heights.size == cell_count

  every cell in cells {
    not grid.is_edge(cell) and every other in grid.neighbors(cell) {
      cells.has(other) or heights[other] >= waters[cell].level
    }
  }
}

pub fn find_drainage(waters: [Water], heights: [F64]) -> List<Drainage> {
  require waters.size == cell_count and heights.size == cell_count
  claim result.size == cell_count
  claim every cells: List<Cell> {
    if is_walled_in(cells, waters, heights) {
      every cell in cells {
        if heights[cell] < waters[cell].level { result[cell] == :held }
      }
    }
  }

  is_open = grid.leading_to_edge((cell, next) => waters[cell].runs_to(waters[next], heights[next]))
  List<Drainage>.filled_by(cell_count, cell => {
    if is_open[cell] { :open } else if heights[cell] < waters[cell].level { :held } else { :dry }
  })
}

// `stopping` is what comes to rest in this tick, and `cells` are those that it backs up over.
pub data Pond { stopping: List<(Cell, Flow)>, cells: List<Cell> }

// The ponds that water is running into.
pub fn find_filling(delta: Delta, drainage: [Drainage], outlets: [Outlets]) -> List<Pond> {
  claim every pond in result { ledger.is_inland(pond.stopping, pond.cells) }

  var ponds = List<Pond>(), is_done = drainage.map(kind => kind == :open)
  for start, flow in delta.ledger.flows {
    if is_done[start] or flow.water == 0 { continue }
    hollow = grid.spread([start], edit is_done, (_, other) => drainage[other] == :held)
    stopping = hollow.map(
      cell => (cell, coming_to_rest(delta.ledger.flows[cell], outlets[cell], delta.tick))
    )
    if inflow(stopping) >= least_inflow {
      ponds.push(Pond { stopping, cells: with_all_upstream(delta, hollow) })
    }
  }

  ponds
}

fn inflow(stopping: [(Cell, Flow)]) -> Int { stopping.sum(((_, flow)) => flow.water) }

// A channel runs on into a pond, and dies away as it spreads. Its sand stays with the current, and
// so drops near the channel. At a dead end, everything stops.
fn coming_to_rest(flow: Flow, outlets: Outlets, tick: Size) -> Flow {
  if fork.total_draw(outlets) == 0 { return flow }
  size = F64(flow.water)
  part = if size > greatest_channel {
    1.0 - greatest_channel / size
  } else {
    least_channel = least_channel_share * river.usual_water * river.strength(tick)
    0.3 * max(1.0 - size / least_channel, 0.0)
  }

  Flow { ..part_of(flow, part), sand: 0 }
}

// All the water above a hollow rises with it. Raised alone, it would become a hump that turned the
// current back.
fn with_all_upstream(delta: Delta, hollow: [Cell]) -> List<Cell> {
  var is_found = List.filled_by(cell_count, cell => grid.is_edge(cell))
  grid.spread(hollow, edit is_found, (below, above) => {
    delta.waters[above].level > delta.waters[below].level and delta.freeboard(above) < 0.0
  })
}

// This is in meters.
pub fn Pond.rise(self) -> F64 {
  F64(inflow(@stopping)) / F64(@cells.size + steadying_cells) / water_per_meter
}

// What starts to run again from a cell that has a way out. It's a little of whatever no longer fits
// above the sea and the ground, so a pond empties only as its level falls.
pub fn draining(still: Flow, level: F64, height: F64) -> Flow {
  // Once the level is down to the sea or the ground, every tick frees some, to the last liter.
  claim if still.water > 0 and height <= 100.0 and level <= max(height, 0.0) { result.water > 0 }

  room = max(level - max(height, 0.0), 0.0) * water_per_meter
  if F64(still.water) <= room { return Flow {} }
  part_of(still, 0.005 * (1.0 - room / F64(still.water)))
}

// Rounds up, so that the last few liters move too.
fn part_of(flow: Flow, part: F64) -> Flow {
  Flow {
    water: whole_liters((F64(flow.water) * part).ceil()),
    sand: whole_liters((F64(flow.sand) * part).ceil()),
    mud: whole_liters((F64(flow.mud) * part).ceil()),
  }
}
