// A river that has built far out to sea runs high above the bays on either side. A great flood
// finds the place where the drop is steepest, and breaks through the bank there.
import ./delta { Delta }
import ./grid { Cell, Place }
import ./pond

// Only a cell with this much flow, in liters a second, has the strength to break a bank.
const least_flow = 150_000
const widest_bank = 20

// This is in meters of drop for each cell of bank.
const least_slope = 0.015

const radius = 1.6

pub data Breach { from: Place, to: Place, slope: F64, tick: Size }

// These cells are walled in by nothing but hills and embankments.
pub spec fn is_floodproof(cells: [Cell], delta: Delta) -> Bool {
  grid.is_closed(cells, (cell, next) => is_passable(delta, cell, next))
}

fn is_passable(delta: Delta, cell: Cell, next: Cell) -> Bool {
  not delta.grounds[next].is_firm() or delta.height(next) < delta.waters[cell].level
}

// The cells that it cuts through, which are a little wider than the line that was found. A flood
// can't move firm ground, or reach across it.
pub fn Breach.cells(self, delta: Delta) -> List<Cell> {
  claim every cell in result { not grid.is_edge(cell) and not delta.grounds[cell].is_firm() }
  claim every cells: List<Cell> {
    if is_floodproof(cells, delta) {
      every cell in result { not cells.has(cell) }
    }
  }

  is_exposed = grid.leading_to_edge((cell, next) => is_passable(delta, cell, next))
  grid.cells_along(@from, @to, radius)
    .filter(cell => is_exposed[cell] and not delta.grounds[cell].is_firm())
}

pub fn weakest_bank(delta: Delta) -> Breach? {
  // No breach has both of its ends in walled-in water.
  claim if result is some(gap) {
    every cells: List<Cell> {
      if pond.is_walled_in(cells, delta.waters, delta.heights()) {
        not (cells.has(grid.cell_at(gap.from)) and cells.has(grid.cell_at(gap.to)))
      }
    }
  }

  var found = List<Breach>()
  for cell, flow in delta.ledger.flows {
    if flow.water < least_flow or delta.grounds[cell].is_firm() { continue }
    for direction in grid.directions {
      if way_out(delta, cell, direction) is some(way) { found.push(way) }
    }
  }

  // A flood breaks out of a pond or into one, but has no strength within it.
  is_by_sea = joined_to_sea(delta)
  found.retain(way => is_by_sea[grid.cell_at(way.from)] or is_by_sea[grid.cell_at(way.to)])
  found.filter(way => way.slope >= least_slope).max_by(way => way.slope)
}

fn joined_to_sea(delta: Delta) -> List<Bool> {
  grid.leading_to_edge((cell, next) => delta.height(next) < delta.waters[cell].level)
}

// Looks across the bank for open water that lies well below the channel.
fn way_out(delta: Delta, channel: Cell, direction: Place) -> Breach? {
  (from, level) = (grid.center(channel), delta.waters[channel].level)
  for width in 1..=widest_bank {
    to = from + direction * F64(width)
    cell = grid.cell_at(to)
    if grid.is_edge(cell) or delta.grounds[cell].is_firm() { return none }

    drop = level - delta.waters[cell].level
    is_quiet = delta.ledger.flows[cell].water < least_flow / 6
    if is_quiet and delta.height(cell) < -0.6 and drop > level / 2.0 {
      // A thin bank counts as a little wider, so that a real drop upstream wins over a ripple.
      return Breach { from, to, slope: drop / F64(width + 3), tick: delta.tick }
    }
  }

  none
}
