// Where every liter of the river's water and sediment is. Other modules decide how much should
// move, but can only move it by these methods, so the books balance whatever they decide.
import ./fork { Flow, Outlets, Sediment }
import ./grid { Cell, cell_count }

// A cell's water is either running through it, in `flows`, or lying `still` in a pond.
pub type Ledger {
  pub readonly flows: List<Flow>,
  pub readonly still: List<Flow>,
  pub readonly beds: List<Sediment>,
  pub readonly delivered: Flow = Flow {},
  pub readonly offshore: Flow = Flow {},
} where flows.size == cell_count and still.size == cell_count and beds.size == cell_count
  // All sediment delivered is in the water, on the bed or counted as lost offshore.
  claim @delivered.sand
    == @flows.sum(f => f.sand)
      + @still.sum(f => f.sand)
      + @beds.sum(bed => bed.sand)
      + @offshore.sand
  claim @delivered.mud
    == @flows.sum(f => f.mud) + @still.sum(f => f.mud) + @beds.sum(bed => bed.mud) + @offshore.mud
  // No water appears or vanishes on its way to the sea.
  claim @delivered.water == @flows.sum(f => f.water) + @still.sum(f => f.water) + @offshore.water
  // No pond reaches the edge of the map.
  claim every cell: Cell { not grid.is_edge(cell) or @still[cell] == Flow {} }

pub fn Ledger.new() -> Ledger {
  Ledger {
    flows: List.filled(cell_count, Flow {}),
    still: List.filled(cell_count, Flow {}),
    beds: List.filled(cell_count, Sediment {}),
  }
}

pub fn Ledger.deliver(edit self, cell: Cell, flow: Flow) {
  claim @delivered == (old @delivered).joined(flow) and @offshore == old @offshore

  @flows[cell] = @flows[cell].joined(flow)
  @delivered = @delivered.joined(flow)
}

// Drops sediment from a cell's water to its bed, or as much of it as the water holds.
pub fn Ledger.settle(edit self, cell: Cell, wanted: Sediment) {
  claim @delivered == old @delivered and @offshore == old @offshore

  (flow, bed) = (@flows[cell], @beds[cell])
  (sand, mud) = (min(wanted.sand, flow.sand), min(wanted.mud, flow.mud))
  @flows[cell] = Flow { ..flow, sand: flow.sand - sand, mud: flow.mud - mud }
  @beds[cell] = Sediment { sand: bed.sand + sand, mud: bed.mud + mud }
}

// Lifts sediment from one cell's bed into the water of another, which may be the same one. It can't
// lift more than the bed holds.
pub fn Ledger.lift(edit self, from: Cell, into: Cell, wanted: Sediment) {
  claim @delivered == old @delivered and @offshore == old @offshore

  (flow, bed) = (@flows[into], @beds[from])
  (sand, mud) = (min(wanted.sand, bed.sand), min(wanted.mud, bed.mud))
  @flows[into] = Flow { ..flow, sand: flow.sand + sand, mud: flow.mud + mud }
  @beds[from] = Sediment { sand: bed.sand - sand, mud: bed.mud - mud }
}

// Lays mud that was lost offshore on a cell's bed.
pub fn Ledger.bring_back(edit self, cell: Cell, mud: Size) {
  require mud <= @offshore.mud
  claim @delivered == old @delivered and @flows == old @flows and @still == old @still

  bed = @beds[cell]
  @offshore = Flow { ..@offshore, mud: @offshore.mud - mud }
  @beds[cell] = Sediment { ..bed, mud: bed.mud + mud }
}

// Stops a part of some cells' flows, and shares it evenly among the cells of a pond.
pub fn Ledger.hold(edit self, stopping: [(Cell, Flow)], pond: [Cell]) {
  require pond.size > 0
  proved require is_inland(stopping, pond)
  claim @beds == old @beds and @delivered == old @delivered and @offshore == old @offshore
  claim has_same_edges(old @flows, @flows)

  var left = Flow {}
  for (cell, wanted) in stopping {
    invariant totals(@flows, left) == totals(old @flows, Flow {})

    left = left.joined(@flows[cell].draw_off(wanted))
  }

  spec gathered = left
  for k, cell in pond {
    invariant totals(@still, left) == totals(old @still, gathered)
    invariant k < pond.size or left == Flow {}

    sharers = pond.size - k
    share = Flow { water: left.water / sharers, sand: left.sand / sharers, mud: left.mud / sharers }
    @still[cell] = @still[cell].joined(left.draw_off(share))
  }
}

pub spec fn is_inland(stopping: [(Cell, Flow)], pond: [Cell]) -> Bool {
  stopping.all(((cell, _)) => not grid.is_edge(cell)) and pond.all(cell => not grid.is_edge(cell))
}

// Returns some of what lies still in a cell to its flow, or as much of it as there is.
pub fn Ledger.release(edit self, cell: Cell, wanted: Flow) {
  claim @beds == old @beds and @delivered == old @delivered and @offshore == old @offshore

  freed = @still[cell].draw_off(wanted)
  @flows[cell] = @flows[cell].joined(freed)
}

// Moves every flow on by one cell. Water that has no outlet waits where it is.
pub fn Ledger.move_water(edit self, outlets: [Outlets]) {
  require outlets.size == cell_count
  claim @beds == old @beds and @still == old @still and @delivered == old @delivered

  // Each cell ends up with just what the forks sent its way.
  claim every to: Cell {
    amounts(@flows[to]) == arriving(old @flows, outlets, to, cell_count)
  }

  // What's counted as lost is exactly what had reached the edge of the map.
  claim has_lost_edges(old self, self)

  var moved = List.filled(cell_count, Flow {}), offshore = @offshore
  for cell, flow in @flows {
    invariant moved.size == cell_count
    invariant every to: Cell { amounts(moved[to]) == arriving(@flows, outlets, to, cell) }
    invariant totals(moved, offshore) == totals(@flows[..cell], @offshore)
    invariant totals([], offshore) == totals(at_edges(@flows, cell), @offshore)

    if grid.is_edge(cell) {
      offshore = offshore.joined(flow)
    } else {
      pass_on(edit moved, cell, flow, outlets[cell])
    }
  }

  (@flows, @offshore) = (moved, offshore)
}

// Adds one cell's branches to what its neighbors have already received.
fn pass_on(edit moved: [Flow], cell: Cell, flow: Flow, outlets: Outlets) {
  require moved.size == cell_count and not grid.is_edge(cell)
  claim totals(moved, Flow {}) == totals(old moved, flow)
  claim every to: Cell {
    amounts(moved[to]) == plus(amounts((old moved)[to]), sent(cell, flow, outlets, to))
  }

  branches = fork.branches(flow, outlets) else {
    moved[cell] = moved[cell].joined(flow)
    return
  }

  around = grid.neighbors(cell)
  for side, neighbor in around {
    invariant totals(moved, Flow {}) == totals(old moved + branches[..side], Flow {})
    invariant every to: Cell {
      amounts(moved[to]) == plus(
        amounts((old moved)[to]),
        if around[..side].has(to) { sent(cell, flow, outlets, to) } else { Flow {} },
      )
    }

    prove around.find(neighbor) == side and not around[..side].has(neighbor)
    moved[neighbor] = moved[neighbor].joined(branches[side])
  }
}

// What a fork sends to the cell `to`. That's a side's branch if `to` is the neighbor on that side.
spec fn sent(from: Cell, flow: Flow, outlets: Outlets, to: Cell) -> Flow {
  if grid.is_edge(from) { return Flow {} }
  branches = fork.branches(flow, outlets) else return if to == from { flow } else { Flow {} }
  side = grid.neighbors(from).find(to) else return Flow {}
  branches[side]
}

// What the first `count` cells send to the cell `to`.
spec fn arriving(flows: [Flow], outlets: [Outlets], to: Cell, count: Int) -> (Int, Int, Int) {
  require 0 <= count <= cell_count and flows.size == cell_count and outlets.size == cell_count

  if count == 0 { return (0, 0, 0) }
  from = count - 1
  plus(arriving(flows, outlets, to, from), sent(from, flows[from], outlets[from], to))
}

spec fn amounts(flow: Flow) -> (Int, Int, Int) { (flow.water, flow.sand, flow.mud) }

spec fn plus(sum: (Int, Int, Int), flow: Flow) -> (Int, Int, Int) {
  (sum.0 + flow.water, sum.1 + flow.sand, sum.2 + flow.mud)
}

// Whether what's been lost since `before` is just what was on the map's edge then.
pub spec fn has_lost_edges(before: Ledger, after: Ledger) -> Bool {
  totals([], after.offshore) == totals(at_edges(before.flows, cell_count), before.offshore)
}

pub spec fn has_same_edges(before: [Flow], after: [Flow]) -> Bool {
  before.size == cell_count
    and after.size == cell_count
    and every cell: Cell { not grid.is_edge(cell) or after[cell] == before[cell] }
}

pub proof fn same_edges_lose_the_same(before: [Flow], after: [Flow], count: Int) {
  require has_same_edges(before, after) and 0 <= count <= cell_count
  claim at_edges(before, count) == at_edges(after, count)

  if count > 0 { same_edges_lose_the_same(before, after, count - 1) }
}

// The flows on the map's edge, among the first `count` cells.
spec fn at_edges(flows: [Flow], count: Int) -> [Flow] {
  require 0 <= count <= flows.size <= cell_count

  if count == 0 { return [] }
  earlier = at_edges(flows, count - 1)
  if grid.is_edge(count - 1) { earlier + [flows[count - 1]] } else { earlier }
}

spec fn totals(flows: [Flow], extra: Flow) -> (Int, Int, Int) {
  (
    flows.sum(f => f.water) + extra.water,
    flows.sum(f => f.sand) + extra.sand,
    flows.sum(f => f.mud) + extra.mud,
  )
}

// Nothing came down the river between these two, and nothing left the map or was put where it will.
pub spec fn is_shut(before: Ledger, after: Ledger) -> Bool {
  after.delivered == before.delivered
    and after.offshore == before.offshore
    and has_same_edges(before.flows, after.flows)
}

// The figures that the page shows, in liters of sediment.
pub data Budget { delivered: Int = 0, in_water: Int = 0, on_bed: Int = 0, offshore: Int = 0 }

pub fn Ledger.budget(self) -> Budget {
  claim result.delivered == result.in_water + result.on_bed + result.offshore

  // Each figure is the one that it's called. That leaves only one that "in the water" can be.
  claim result.delivered == @delivered.sand + @delivered.mud
  claim result.on_bed == @beds.sum(bed => bed.sand) + @beds.sum(bed => bed.mud)
  claim result.offshore == @offshore.sand + @offshore.mud

  Budget {
    delivered: @delivered.sand + @delivered.mud,
    in_water: @flows.sum(f => f.sand)
      + @flows.sum(f => f.mud)
      + @still.sum(f => f.sand)
      + @still.sum(f => f.mud),
    on_bed: @beds.sum(bed => bed.sand) + @beds.sum(bed => bed.mud),
    offshore: @offshore.sand + @offshore.mud,
  }
}
