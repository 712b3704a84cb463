// Water that can't run down to the sea is held. That may be behind a wall, or in a dead end of a
// bay whose opening is elsewhere.
import ./grid { Cell, cell_count }
import ./water { Water }

// From an `open` cell, water can run downhill all the way to the sea. Any other is `held` if it's
// under water.
pub type Drainage = open | held | dry

pub fn find_drainage(waters: [Water], heights: [F64]) -> List<Drainage> {
  var is_open = List.filled_by(cell_count, cell => grid.is_edge(cell))
  outfalls = grid.beside_edge.filter(cell => {
    grid.neighbors(cell).any(edge => {
      grid.is_edge(edge) and waters[cell].runs_to(waters[edge], heights[edge])
    })
  })

  _ = grid.spread(outfalls, edit is_open, (below, above) => {
    waters[above].runs_to(waters[below], heights[below])
  })

  List<Drainage>.filled_by(cell_count, cell => {
    if is_open[cell] { :open } else if heights[cell] < waters[cell].level { :held } else { :dry }
  })
}
