// A barge brings back mud that was lost offshore, and spreads it around one place.
import ./coast
import ./delta { Delta }
import ./fork { Flow, Sediment }
import ./grid { Cell, Place, cell_count }

// This is in cell widths.
pub const reach = 5.0

// The liters that a full load lays on each cell, which is 10 cm.
const full_share = 1_000_000

pub fn unload(edit delta: Delta, place: Place) {
  claim has_only_added_mud(old delta, delta, place)

  // Each cell that isn't skipped gets 10 cm, or an even share if too little mud has been lost.
  spec lost = (old delta).ledger.offshore.mud
  claim every cell: Cell {
    gain = delta.ledger.beds[cell].mud - (old delta).ledger.beds[cell].mud
    if is_within_reach(cell, place) and not is_skipped(old delta, cell) {
      gain == min(1_000_000, lost / cells_in_reach(place).size)
    } else {
      gain == 0
    }
  }

  cells = cells_in_reach(place)
  if cells.is_empty() { return }
  share = min(full_share, delta.ledger.offshore.mud / cells.size)
  for cell in cells {
    if delta.grounds[cell].is_firm() or coast.is_in_valley(grid.center(cell)) { continue }
    delta.bring_back(cell, share)
  }
}

// Mud on the map's edge could never be cut, so none is laid there.
fn cells_in_reach(place: Place) -> List<Cell> {
  List<Cell>
    .filled_by(cell_count, cell => cell)
    .filter(cell => not grid.is_edge(cell) and (grid.center(cell) - place).length() <= reach)
}

// The claims have their own numbers, so that a slip in the constants above can't loosen them.
spec fn is_within_reach(cell: Cell, place: Place) -> Bool {
  not grid.is_edge(cell) and (grid.center(cell) - place).length() <= 5.0
}

spec fn is_skipped(delta: Delta, cell: Cell) -> Bool {
  delta.grounds[cell].is_hill()
    or delta.grounds[cell].embankment > 0.0
    or coast.is_in_valley(grid.center(cell))
}

// Mud has gone from offshore to beds within reach, and no other sediment has moved. So no ground is
// lower, and none is higher beyond reach. The marsh is as it was.
pub spec fn has_only_added_mud(before: Delta, after: Delta, place: Place) -> Bool {
  (was, now) = (before.ledger, after.ledger)
  identical(after.grounds, before.grounds)
    and identical(after.patches, before.patches)
    and after.tick == before.tick
    and now.delivered == was.delivered
    and now.flows == was.flows
    and now.still == was.still
    and now.offshore.sand == was.offshore.sand
    and now.offshore.water == was.offshore.water
    and every cell: Cell {
      gain = now.beds[cell].mud - was.beds[cell].mud
      now.beds[cell].sand == was.beds[cell].sand
        and 0 <= gain <= if is_within_reach(cell, place) { 1_000_000 } else { 0 }
    }
}
