// What people can do to the river.
import json { Json }
import ./barge
import ./coast
import ./delta { Delta }
import ./grid { Cell, Place }
import ./ground { Ground }
import ./ledger
import ./marsh

// One use of a tool. A wall or a cut goes along a line, and one drag can draw any number of those.
// A barge has no line. It unloads once, in one place, and is a whole work by itself.
pub type Act = embank(from: Place, to: Place) | cut(from: Place, to: Place) | barge(at: Place)

// An embankment is wide enough that no line of it, at any angle, has a gap.
pub table Kind | radius: F64 {
  embankment   | 0.95
  cut          | 1.6
  barge        | barge.reach
}

// Saved files have always called a cut an opening.
pub Kind is Json { cut as "opening" }

pub fn Act.apply(self, edit delta: Delta) {
  claim delta.tick == (old delta).tick

  // No tool delivers or loses anything, and only a barge brings any back. An embankment doesn't
  // move a liter. Every barge is recorded once, however little it lays, and nothing else is.
  claim match self {
    :embank(_, _) =>
      identical(delta.ledger, (old delta).ledger) and has_brought_nothing(old delta, delta)
    :cut(_, _) => has_brought_nothing(old delta, delta)
    :barge(at) => barge.has_only_added_mud(old delta, delta, at)
      and barge.has_laid_load(old delta, delta, at)
      and barge.has_recorded_load(old delta, delta, at)
  }

  // None can plant marsh.
  claim marsh.has_not_grown((old delta).patches, delta.patches)

  // A wall may stand on a hill, but no tool changes the hill itself, or the sediment on it.
  claim has_spared_hills(old delta, delta)

  match self {
    :embank(from, to) => for cell in cells_under(:embankment, from, to) { delta.embank(cell) }
    :cut(from, to) => for cell in cells_under(:cut, from, to) {
      invariant has_spared_hills(old delta, delta)

      delta.cut(cell)
    }
    :barge(at) => barge.unload(edit delta, at)
  }
}

// The river's valley is left alone, so that it can always get in.
fn cells_under(kind: Kind, from: Place, to: Place) -> List<Cell> {
  grid.cells_along(from, to, kind.radius).filter(cell => not coast.is_in_valley(grid.center(cell)))
}

spec fn has_brought_nothing(before: Delta, after: Delta) -> Bool {
  ledger.is_shut(before.ledger, after.ledger) and after.loads == before.loads
}

spec fn has_spared_hills(before: Delta, after: Delta) -> Bool {
  every cell: Cell {
    if before.grounds[cell].is_hill() {
      identical(without_wall(after.grounds[cell]), without_wall(before.grounds[cell]))
        and after.ledger.beds[cell] == before.ledger.beds[cell]
    }
  }
}

spec fn without_wall(ground: Ground) -> Ground { Ground { ..ground, embankment: 0.0 } }
