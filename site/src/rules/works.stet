// What people can do to the river.
import json { Json }
import ./barge
import ./coast
import ./delta { Delta }
import ./grid { Place }
import ./ground { Ground }
import ./ledger
import ./marsh

// An embankment is wide enough that no line of it, at any angle, has a gap.
pub table Kind | radius: F64 {
  embankment   | 0.95
  cut          | 1.6
  barge        | barge.reach
}

// Saved files have always called a cut an opening.
pub Kind is Json { cut as "opening" }

// A barge draws no line, and unloads at `from`.
pub data Stroke { kind: Kind, from: Place, to: Place }

pub fn Stroke.apply(self, edit delta: Delta) {
  claim delta.tick == (old delta).tick

  // No tool delivers or loses anything. Only a barge brings any back, and an embankment doesn't
  // move a liter.
  claim if @kind != :barge { ledger.is_shut((old delta).ledger, delta.ledger) }
  claim if @kind == :barge { barge.has_only_added_mud(old delta, delta, @from) }
  claim if @kind == :barge { barge.has_laid_load(old delta, delta, @from) }
  claim if @kind == :embankment { identical(delta.ledger, (old delta).ledger) }

  // Every barge is recorded once, however little it lays, and nothing else is.
  claim if @kind == :barge {
    barge.has_recorded_load(old delta, delta, @from)
  } else {
    delta.loads == (old delta).loads
  }

  // None can plant marsh.
  claim marsh.has_not_grown((old delta).patches, delta.patches)

  // A wall may stand on a hill, but no tool changes the hill itself, or the sediment on it.
  claim has_spared_hills(old delta, delta)

  if @kind == :barge {
    barge.unload(edit delta, @from)
    return
  }

  for cell in grid.cells_along(@from, @to, @kind.radius) {
    invariant has_spared_hills(old delta, delta)

    // The river's valley is left alone, so that it can always get in.
    if coast.is_in_valley(grid.center(cell)) { continue }
    if @kind == :embankment { delta.embank(cell) } else { delta.cut(cell) }
  }
}

spec fn has_spared_hills(before: Delta, after: Delta) -> Bool {
  every cell: grid.Cell {
    if before.grounds[cell].is_hill() {
      identical(without_wall(after.grounds[cell]), without_wall(before.grounds[cell]))
        and after.ledger.beds[cell] == before.ledger.beds[cell]
    }
  }
}

spec fn without_wall(ground: Ground) -> Ground { Ground { ..ground, embankment: 0.0 } }
