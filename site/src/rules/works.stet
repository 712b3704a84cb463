// What people can do to the river.
import ./delta { Delta }
import ./grid { Place }
import ./ledger
import ./marsh

// An embankment is wide enough that no line of it, at any angle, has a gap.
pub table Work | radius: F64 {
  embankment   | 0.95
  opening      | 1.6
}

// The river's valley is left alone, so that it can always get in.
const valley_end_y = 8.0

pub data Stroke { work: Work, from: Place, to: Place }

pub fn Stroke.apply(self, edit delta: Delta) {
  // Neither tool delivers or loses anything, and an embankment doesn't move a liter.
  claim ledger.is_shut((old delta).ledger, delta.ledger) and delta.tick == (old delta).tick
  claim if @work == :embankment { identical(delta.ledger, (old delta).ledger) }

  // Neither can plant marsh.
  claim marsh.has_not_grown((old delta).patches, delta.patches)

  // Nothing is built or cut in the hills.
  claim every cell: grid.Cell {
    if (old delta).grounds[cell].is_hill() {
      identical(delta.grounds[cell], (old delta).grounds[cell])
    }
  }

  for cell in grid.cells_along(@from, @to, @work.radius) {
    if grid.center(cell).y < valley_end_y or delta.grounds[cell].is_hill() { continue }
    match @work {
      :embankment => delta.embank(cell)
      :opening => delta.dredge(cell)
    }
  }
}
