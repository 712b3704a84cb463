// What people can do to the river.
import ./delta { Delta }
import ./grid { Place }

// An embankment is wide enough that no line of it, at any angle, has a gap.
pub table Work | radius: F64 {
  embankment   | 0.95
  opening      | 1.6
}

// The river's valley is left alone, so that it can always get in.
const valley_end_y = 8.0

pub data Stroke { work: Work, from: Place, to: Place }

pub fn Stroke.apply(self, edit delta: Delta) {
  for cell in grid.cells_along(@from, @to, @work.radius) {
    if grid.center(cell).y < valley_end_y or delta.grounds[cell].is_hill() { continue }
    match @work {
      :embankment => delta.embank(cell)
      :opening => delta.dredge(cell)
    }
  }
}
