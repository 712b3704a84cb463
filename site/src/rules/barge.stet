// A barge brings back mud that was lost offshore, and spreads it around one place.
import ./coast
import ./delta { Delta }
import ./grid { Cell, Place, cell_count }

// This is in cell widths.
pub const reach = 5.0

// The liters that a full load lays on each cell, which is 10 cm.
const full_share = 1_000_000

// What one barge laid. It's short if there was too little mud offshore for a full load.
pub data Load { liters: Int, is_short: Bool }

pub fn unload(edit delta: Delta, place: Place) {
  claim has_only_added_mud(old delta, delta, place)
  claim has_laid_load(old delta, delta, place)
  claim has_recorded_load(old delta, delta, place)

  is_reached = List.filled_by(cell_count, cell => reaches(cell, place))
  reached = is_reached.count(is_in => is_in)
  prove reached == cells_in_reach(place)
  offshore = delta.ledger.offshore.mud
  share = min(full_share, offshore / max(reached, 1))
  for cell in 0..cell_count {
    invariant has_only_added_mud(old delta, delta, place) and delta.loads == (old delta).loads
    invariant every other: Cell {
      gain(old delta, delta, other)
        == if other < cell and is_served(old delta, other, place) { share } else { 0 }
    }

    if not is_reached[cell] { continue }
    if delta.grounds[cell].is_firm() or coast.is_in_valley(grid.center(cell)) { continue }
    delta.bring_back(cell, share)
  }

  delta.record(Load {
    liters: offshore - delta.ledger.offshore.mud,
    is_short: offshore < full_share * reached,
  })
}

// Mud on the map's edge could never be cut, so none is laid there.
fn reaches(cell: Cell, place: Place) -> Bool {
  not grid.is_edge(cell) and (grid.center(cell) - place).length() <= reach
}

// Each cell that isn't skipped has gained 10 cm, or an even share if too little mud had been lost.
pub spec fn has_laid_load(before: Delta, after: Delta, place: Place) -> Bool {
  every cell: Cell {
    gain(before, after, cell) == if is_served(before, cell, place) { due(before, place) } else { 0 }
  }
}

// One load has been added to the record. It's what the bed has gained, to the liter.
pub spec fn has_recorded_load(before: Delta, after: Delta, place: Place) -> Bool {
  load = after.loads.last() else return false
  after.loads == before.loads + [load]
    and load.liters
      == after.ledger.beds.sum(bed => bed.mud) - before.ledger.beds.sum(bed => bed.mud)
    and load.is_short == (before.ledger.offshore.mud < 1_000_000 * cells_in_reach(place))
}

// The claims have their own numbers, so that a slip in the constants above can't loosen them.
spec fn is_within_reach(cell: Cell, place: Place) -> Bool {
  not grid.is_edge(cell) and (grid.center(cell) - place).length() <= 5.0
}

spec fn is_served(delta: Delta, cell: Cell, place: Place) -> Bool {
  is_within_reach(cell, place)
    and not delta.grounds[cell].is_hill()
    and not (delta.grounds[cell].embankment > 0.0)
    and not coast.is_in_valley(grid.center(cell))
}

// The skipped cells count here, so that the others get no more for them.
spec fn due(delta: Delta, place: Place) -> Int {
  min(1_000_000, delta.ledger.offshore.mud / max(cells_in_reach(place), 1))
}

spec fn cells_in_reach(place: Place) -> Int {
  range_list(0, cell_count).count(cell => is_within_reach(cell, place))
}

spec fn gain(before: Delta, after: Delta, cell: Cell) -> Int {
  after.ledger.beds[cell].mud - before.ledger.beds[cell].mud
}

// Mud has gone from offshore to beds within reach, and no other sediment has moved. So no ground is
// lower, and none is higher beyond reach. The marsh is as it was.
pub spec fn has_only_added_mud(before: Delta, after: Delta, place: Place) -> Bool {
  (was, now) = (before.ledger, after.ledger)
  identical(after.grounds, before.grounds)
    and identical(after.patches, before.patches)
    and after.tick == before.tick
    and now.delivered == was.delivered
    and now.flows == was.flows
    and now.still == was.still
    and now.offshore.sand == was.offshore.sand
    and now.offshore.water == was.offshore.water
    and every cell: Cell {
      most = if is_within_reach(cell, place) { 1_000_000 } else { 0 }
      now.beds[cell].sand == was.beds[cell].sand and 0 <= gain(before, after, cell) <= most
    }
}
