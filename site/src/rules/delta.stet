// The whole bay, and what happens to it in one tick.
import ./barge { Load }
import ./breach { Breach }
import ./coast
import ./fork { Flow, Outlets, Sediment }
import ./grid { Cell, cell_count }
import ./ground { Ground }
import ./ledger { Ledger }
import ./marsh { Patch }
import ./pond { Drainage }
import ./river
import ./silt { Stream }
import ./wall
import ./water { Water }

// How hard the usual flow pushes, which sets how steeply the river falls to the sea.
const river_push = 0.3

// The heights of the beds of a flood's breach, and of a cut.
const breach_floor = -1.3
const cut_floor = -2.4

// `loads` has one for each barge so far, in the order that they unloaded.
pub type Delta {
  pub readonly ledger: Ledger,
  pub readonly grounds: List<Ground>,
  pub readonly waters: List<Water>,
  pub readonly patches: List<Patch>,
  pub readonly latest_breach: Breach? = none,
  pub readonly loads: List<Load> = [],
  pub readonly tick: Size = 0,
} where grounds.size == cell_count and waters.size == cell_count and patches.size == cell_count
  // There's never any marsh on an embankment.
  claim every cell: Cell {
    not (@grounds[cell].embankment > 0.0) or @patches[cell].cover == 0
  }

pub fn Delta.new(seed: u32) -> Delta {
  // All that's been delivered before the first tick is on the bed.
  claim result.tick == 0 and result.ledger.offshore == Flow {}
  claim every cell: Cell {
    result.ledger.flows[cell] == Flow {} and result.ledger.still[cell] == Flow {}
  }

  grounds = List.filled_by(cell_count, cell => coast.ground_at(grid.center(cell), seed))

  // The old marsh came down the river too, so it's entered in the books like the rest.
  var books = Ledger()
  for cell in 0..cell_count {
    bed = coast.old_sediment_at(grid.center(cell), seed)
    books.deliver(cell, Flow { sand: bed.sand, mud: bed.mud })
    books.settle(cell, bed)
  }

  heights = List.filled_by(cell_count, cell => grounds[cell].height(books.beds[cell]))
  waters = List.filled_by(cell_count, cell => {
    Water { ..Water.at_rest(heights[cell]), level: coast.likely_level_at(grid.center(cell)) }
  })

  patches = List.filled_by(cell_count, cell => {
    Patch.at_start(heights[cell], coast.age_at(grid.center(cell)))
  })

  var delta = Delta { ledger: books, grounds, waters, patches }

  // The surface starts as a guess, whose hollows would trap water.
  for _ in 0..100 { delta.find_levels() }
  delta
}

pub fn Delta.height(self, cell: Cell) -> F64 { @grounds[cell].height(@ledger.beds[cell]) }

pub fn Delta.heights(self) -> List<F64> { List.filled_by(cell_count, cell => @height(cell)) }

// How far the ground is above the local waterline. It's negative under water.
pub fn Delta.freeboard(self, cell: Cell) -> F64 { @height(cell) - @waters[cell].level }

// Claims work that out for themselves, so that a slip above can't loosen them.
pub spec fn above_water(delta: Delta, cell: Cell) -> F64 {
  (bottom, bed) = (delta.grounds[cell], delta.ledger.beds[cell])
  bottom.clay
    + bottom.embankment
    + F64(bed.sand + bed.mud) / 10_000_000.0
    - delta.waters[cell].level
}

pub fn Delta.marsh_hectares(self) -> Int { @patches.count(patch => patch.is_established()) }

// ## The tick

pub fn Delta.step(edit self) {
  claim @tick == old @tick + 1 and @loads == old @loads

  // What's counted as delivered is what the river brings in this tick.
  claim has_delivered((old @ledger).delivered, @ledger.delivered, @tick)

  // What's counted as lost is just what was on the map's edge as it began.
  claim ledger.has_lost_edges(old @ledger, @ledger)

  // The water moves once, and by the outlets that were worked out for it.
  claim Ledger.move_water.calls.size == 1
  claim before Ledger.move_water(_, used) { last Delta.all_outlets returned used }

  // Marsh grows only on ground near the waterline, and dies back everywhere else.
  claim every cell: Cell {
    marsh.is_near_waterline(above_water(self, cell))
      or @patches[cell].cover <= max((old @patches)[cell].cover - 1, 0)
  }

  // It takes root on any calm ground that has just surfaced, even where a wall once stood.
  claim every cell: Cell {
    if not (@grounds[cell].embankment > 0.0)
        and 0.0 <= above_water(self, cell) <= 1.0
        and silt.speed(@ledger.flows[cell], -above_water(self, cell), @grounds[cell]) <= 0.5 {
      @patches[cell].cover > 0
    }
  }

  // Water that's walled in takes nothing from the ground under it. In a great flood's tick,
  // the wall has to be firm as well as high.
  claim every cells: List<Cell> {
    if pond.is_walled_in(cells, (old self).coming_waters(), old @heights())
        and (not river.is_breaking_banks(@tick) or breach.is_floodproof(cells, old self)) {
      every cell in cells {
        if (old self).height(cell) < (old self).coming_waters()[cell].level {
          @ledger.beds[cell].total() >= (old @ledger).beds[cell].total()
        }
      }
    }
  }

  // The river comes in, and the water finds its level.
  @begin_tick()

  // The ground sinks, walls wear, and sediment is dropped or scoured.
  heights = @heights()
  drainage = pond.find_drainage(@waters, heights)
  @shape_ground(drainage, heights)

  // Held water comes to rest, and all the rest moves on by one cell.
  outlets = @all_outlets()
  @fill_ponds(drainage, outlets)

  // Nothing above has touched the flows on the map's edge, so those are what's lost.
  proof ledger.same_edges_lose_the_same((old @ledger).flows, @ledger.flows, cell_count)
  @ledger.move_water(outlets)

  @grow_marsh()
}

// Whether `after` is `before`, and a tick's inflow at each of the river's inlets.
spec fn has_delivered(before: Flow, after: Flow, tick: Size) -> Bool {
  inlets = coast.inlets.size
  inflow = river.inflow(tick, inlets)
  after.water == before.water + inlets * inflow.water
    and after.sand == before.sand + inlets * inflow.sand
    and after.mud == before.mud + inlets * inflow.mud
}

// ## The river comes in

fn Delta.begin_tick(edit self) {
  claim marsh.has_not_grown(old @patches, @patches) and @tick == old @tick + 1
  claim has_delivered((old @ledger).delivered, @ledger.delivered, @tick)
  claim @ledger.offshore == (old @ledger).offshore
  claim ledger.has_same_edges((old @ledger).flows, @ledger.flows)
  claim every cells: List<Cell> {
    if not river.is_breaking_banks(@tick) or breach.is_floodproof(cells, old self) {
      every cell in cells { is_intact(cell, old self, self) }
        and if pond.is_walled_in(cells, @waters, old @heights()) {
          pond.is_walled_in(cells, @waters, @heights())
        }
    }
  }

  @tick += 1
  if river.is_breaking_banks(@tick) { @break_weakest_bank() }
  @let_river_in()
  @find_levels()
}

// The water as it will stand when the next tick's currents run. This is for claims and tests.
pub fn Delta.coming_waters(self) -> List<Water> {
  claim result.size == cell_count

  var next = copy self
  next.begin_tick()
  next.waters
}

spec fn is_intact(cell: Cell, before: Delta, after: Delta) -> Bool {
  identical(after.grounds[cell], before.grounds[cell])
    and after.ledger.beds[cell] == before.ledger.beds[cell]
}

fn Delta.let_river_in(edit self) {
  claim ledger.has_same_edges((old @ledger).flows, @ledger.flows)
  claim has_delivered((old @ledger).delivered, @ledger.delivered, @tick)

  for inlet in coast.inlets {
    @ledger.deliver(inlet, river.inflow(@tick, coast.inlets.size))
  }
}

fn Delta.find_levels(edit self) {
  for cell in 0..cell_count {
    height = @height(cell)
    @waters[cell].follow_depth(height, @grounds[cell].smoothness)
  }

  inlet_push = river_push * river.strength(@tick) / F64(coast.inlets.size)
  for cell in 0..cell_count {
    if grid.is_edge(cell) { continue }
    push = if coast.inlets.has(cell) { inlet_push } else { 0.0 }
    water.find_level(edit @waters, cell, push)
  }
}

// ## The ground changes

// Each cell has all of these done before the next has any, and each step works on the height that
// the last one left. So their order decides every figure, and a saved experiment depends on it.
fn Delta.shape_ground(edit self, drainage: [Drainage], first_heights: [F64]) {
  require drainage.size == cell_count
  claim @patches == old @patches and @tick == old @tick and ledger.is_shut(old @ledger, @ledger)
  claim has_spared_held(drainage, (old @ledger).beds, @ledger.beds)

  for cell in 0..cell_count {
    invariant has_spared_held(drainage, (old @ledger).beds, @ledger.beds)
    invariant ledger.is_shut(old @ledger, @ledger)

    @grounds[cell].sink(@ledger.beds[cell])
    @grounds[cell].gather_snags(@ledger.flows[cell])

    // Water that lies still acts first.
    if wall.is_worn_by_pond(self, cell, drainage[cell], first_heights) { @grounds[cell].wash_out() }
    if @ledger.still[cell] != Flow {} { @settle_and_drain(cell, drainage[cell]) }

    // The rest is the current's doing.
    if grid.is_edge(cell) or @ledger.flows[cell] == Flow {} { continue }
    stream = @stream(cell)
    @ledger.settle(cell, stream.settling())
    if wall.is_worn_by_current(self, cell, stream) { @grounds[cell].wash_out() }
    if stream.can_erode() and drainage[cell] == :open { @scour(cell, stream, drainage) }
  }
}

spec fn has_spared_held(drainage: [Drainage], before: [Sediment], after: [Sediment]) -> Bool {
  require drainage.size == cell_count and before.size == cell_count and after.size == cell_count

  every cell: Cell {
    drainage[cell] != :held or after[cell].total() >= before[cell].total()
  }
}

fn Delta.stream(self, cell: Cell) -> Stream {
  (flow, depth) = (@ledger.flows[cell], -@freeboard(cell))
  speed = silt.speed(flow, depth, @grounds[cell])
  Stream { flow, depth, speed, marsh: @patches[cell].density() }
}

// Still water drops its load, and starts to run again once it has a way out.
fn Delta.settle_and_drain(edit self, cell: Cell, drainage: Drainage) {
  claim every other: Cell {
    @ledger.beds[other].total() >= (old @ledger).beds[other].total()
  }

  // What's draining leaves the still water if there's a way out, and otherwise it all stays.
  spec lying = (old @ledger).still[cell]
  claim if drainage == :open {
    draining = pond.draining(lying, @waters[cell].level, @height(cell))
    @ledger.still[cell].water == max(lying.water - draining.water, 0)
  } else {
    @ledger.still[cell].water == lying.water
  }

  dropped = silt.settling_from_still(@ledger.still[cell], -@freeboard(cell))
  @ledger.release(cell, Flow { sand: dropped.sand, mud: dropped.mud })
  @ledger.settle(cell, dropped)
  if drainage == :open {
    @ledger.release(cell, pond.draining(@ledger.still[cell], @waters[cell].level, @height(cell)))
  }
}

// Water that runs through a cell digs its bed, and any of its banks that isn't under held water.
fn Delta.scour(edit self, cell: Cell, stream: Stream, drainage: [Drainage]) {
  require drainage.size == cell_count and drainage[cell] == :open
  claim has_spared_held(drainage, (old @ledger).beds, @ledger.beds)

  @erode(cell, cell, stream.scouring())
  floor = @height(cell)
  for bank in grid.neighbors(cell) {
    if drainage[bank] == :held { continue }
    rise = @height(bank) - floor
    @erode(bank, cell, stream.undercutting(rise, @patches[bank].density()))
  }
}

fn Delta.erode(edit self, from: Cell, into: Cell, liters: F64) {
  claim every cell: Cell {
    cell == from or @ledger.beds[cell] == (old @ledger).beds[cell]
  }

  if liters < 1.0 { return }
  bed = @ledger.beds[from]
  @ledger.lift(from, into, silt.scoop(bed, min(liters, @grounds[from].loose_liters(bed))))
}

// ## The water moves on, and the marsh grows

pub fn Delta.outlets_of(self, cell: Cell) -> Outlets {
  @outlets_over(cell, other => @height(other))
}

pub fn Delta.all_outlets(self) -> List<Outlets> {
  // Water is never sent uphill, or onto ground that stands above it.
  claim result.size == cell_count
  claim every cell: Cell {
    grid.is_edge(cell) or every side, next in grid.neighbors(cell) {
      if result[cell][side] > 0 {
        @waters[next].level < @waters[cell].level and @height(next) < @waters[cell].level
      }
    }
  }

  heights = @heights()
  List.filled_by(cell_count, cell => @outlets_over(cell, other => heights[other]))
}

fn Delta.outlets_over(self, cell: Cell, height_of: fn(Cell) -> F64) -> Outlets {
  if grid.is_edge(cell) or @ledger.flows[cell] == Flow {} { return [0; 6] }
  water.outlets(@waters, cell, height_of)
}

fn Delta.fill_ponds(edit self, drainage: [Drainage], outlets: [Outlets]) {
  claim @patches == old @patches and @tick == old @tick and ledger.is_shut(old @ledger, @ledger)
  claim @ledger.beds == (old @ledger).beds

  for filling in pond.find_filling(self, drainage, outlets) {
    @ledger.hold(filling.stopping, filling.cells)
    rise = filling.rise()
    for cell in filling.cells { @waters[cell].rise(rise) }
  }
}

fn Delta.grow_marsh(edit self) {
  @patches = List.filled_by(cell_count, cell => {
    @patches[cell].grown(@grounds[cell], @freeboard(cell), @stream(cell).speed, @tick)
  })
}

// ## Floods and works

fn Delta.break_weakest_bank(edit self) {
  claim ledger.is_shut(old @ledger, @ledger) and @tick == old @tick
  claim marsh.has_not_grown(old @patches, @patches)

  // No flood takes anything from a hill or an embankment, or from what they wall in.
  claim every cell: Cell {
    if (old @grounds)[cell].is_firm() { is_intact(cell, old self, self) }
  }

  claim every cells: List<Cell> {
    if breach.is_floodproof(cells, old self) {
      every cell in cells { is_intact(cell, old self, self) }
    }
  }

  @latest_breach = breach.weakest_bank(self)
  gap = @latest_breach else return
  broken = gap.cells(self)
  for cell in broken {
    invariant every other: Cell { broken.has(other) or is_intact(other, old self, self) }

    @clear(cell, breach_floor)
  }
}

pub fn Delta.embank(edit self, cell: Cell) {
  claim identical(@ledger, old @ledger) and @tick == old @tick
  claim marsh.has_not_grown(old @patches, @patches)

  @grounds[cell].embank(@ledger.beds[cell])
  @patches[cell] = Patch {}
}

pub fn Delta.cut(edit self, cell: Cell) {
  proved require not grid.is_edge(cell)
  claim ledger.is_shut(old @ledger, @ledger) and @tick == old @tick
  claim marsh.has_not_grown(old @patches, @patches)

  // A cut takes a wall off a hillside, and goes no deeper.
  if @grounds[cell].is_hill() {
    @grounds[cell].embankment = 0.0
    return
  }

  @clear(cell, cut_floor)
  @grounds[cell].dig_to(cut_floor, @ledger.beds[cell])
}

pub fn Delta.bring_back(edit self, cell: Cell, mud: Size) { @ledger.bring_back(cell, mud) }

pub fn Delta.record(edit self, load: Load) { @loads.push(load) }

// Strips a cell bare, and stirs its bed into its water, down to the height `floor`.
fn Delta.clear(edit self, cell: Cell, floor: F64) {
  proved require not grid.is_edge(cell)
  claim ledger.is_shut(old @ledger, @ledger)
  claim marsh.has_not_grown(old @patches, @patches)

  @grounds[cell].embankment = 0.0
  @patches[cell] = Patch {}
  @erode(cell, cell, (@height(cell) - floor) * ground.liters_per_meter)
}
