// What people can do to the river.
import json { Json }
import ./coast
import ./delta { Delta }
import ./grid { Place }
import ./ground { Ground }
import ./ledger
import ./marsh

// An embankment is wide enough that no line of it, at any angle, has a gap.
pub table Kind | radius: F64 {
  embankment   | 0.95
  opening      | 1.6
}

pub Kind is Json

pub data Stroke { kind: Kind, from: Place, to: Place }

pub fn Stroke.apply(self, edit delta: Delta) {
  // Neither tool delivers or loses anything, and an embankment doesn't move a liter.
  claim ledger.is_shut((old delta).ledger, delta.ledger) and delta.tick == (old delta).tick
  claim if @kind == :embankment { identical(delta.ledger, (old delta).ledger) }

  // Neither can plant marsh.
  claim marsh.has_not_grown((old delta).patches, delta.patches)

  // A wall may stand on a hill, but neither tool changes the hill itself, or the sediment on it.
  claim has_spared_hills(old delta, delta)

  for cell in grid.cells_along(@from, @to, @kind.radius) {
    invariant has_spared_hills(old delta, delta)

    // The river's valley is left alone, so that it can always get in.
    if coast.is_in_valley(grid.center(cell)) { continue }
    match @kind {
      :embankment => delta.embank(cell)
      :opening => delta.dredge(cell)
    }
  }
}

spec fn has_spared_hills(before: Delta, after: Delta) -> Bool {
  every cell: grid.Cell {
    if before.grounds[cell].is_hill() {
      identical(without_wall(after.grounds[cell]), without_wall(before.grounds[cell]))
        and after.ledger.beds[cell] == before.ledger.beds[cell]
    }
  }
}

spec fn without_wall(ground: Ground) -> Ground { Ground { ..ground, embankment: 0.0 } }
