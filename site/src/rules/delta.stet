// The whole bay, and what happens to it in one tick.
import ./coast
import ./fork { Flow, Outlets }
import ./grid { Cell, cell_count }
import ./ground { Ground }
import ./ledger { Ledger }
import ./river
import ./water { Water }

// How hard the usual flow pushes, which sets how steeply the river falls to the sea.
const river_push = 0.3

pub type Delta {
  pub readonly ledger: Ledger,
  pub readonly grounds: List<Ground>,
  pub readonly waters: List<Water>,
  pub readonly tick: Size = 0,
} where grounds.size == cell_count and waters.size == cell_count

pub fn Delta.new(seed: u32) -> Delta {
  grounds = List.filled_by(cell_count, cell => coast.ground_at(grid.center(cell), seed))

  // The old marsh came down the river too, so it's entered in the books like the rest.
  var books = Ledger()
  for cell in 0..cell_count {
    bed = coast.old_sediment_at(grid.center(cell), seed)
    books.deliver(cell, Flow { sand: bed.sand, mud: bed.mud })
    books.settle(cell, bed)
  }

  heights = List.filled_by(cell_count, cell => grounds[cell].height(books.beds[cell]))
  Delta { ledger: books, grounds, waters: heights.map(height => Water.at_rest(height)) }
}

pub fn Delta.height(self, cell: Cell) -> F64 { @grounds[cell].height(@ledger.beds[cell]) }

// How far the ground is above the local waterline. It's negative under water.
pub fn Delta.freeboard(self, cell: Cell) -> F64 { @height(cell) - @waters[cell].level }

pub fn Delta.step(edit self) {
  @tick += 1
  for inlet in coast.inlets {
    @ledger.deliver(inlet, river.inflow(@tick, coast.inlets.size))
  }

  @find_levels()
  @ledger.move_water(@outlets())
}

fn Delta.find_levels(edit self) {
  for cell in 0..cell_count {
    height = @height(cell)
    @waters[cell].follow_depth(height, @grounds[cell].smoothness)
  }

  push = river_push * river.strength(@tick) / F64(coast.inlets.size)
  for cell in 0..cell_count {
    if grid.is_edge(cell) { continue }
    water.find_level(edit @waters, cell, if coast.inlets.has(cell) { push } else { 0.0 })
  }
}

pub fn Delta.outlets(self) -> List<Outlets> {
  heights = List.filled_by(cell_count, cell => @height(cell))
  List.filled_by(cell_count, cell => {
    if grid.is_edge(cell) { [0; 6] } else { water.outlets(@waters, heights, cell) }
  })
}
