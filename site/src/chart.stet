// What the GPU needs to know of each cell, packed small since it's sent after every tick.
import shading { Rgba, Vec2, rgba, sqrt }
import ./rules/delta { Delta }
import ./rules/fork { Flow, Outlets }
import ./rules/grid { Cell, cell_count }
import ./rules/river
import ./rules/water

// Ground that's older than this all has the same color.
const oldest_years = 75

// `freeboards` are in meters above the waterline. The other two hold four bytes for each cell:
// - `lands` has its marsh, its age, whether it has an embankment, and its bed's share of sand.
// - `waters` has its current across and down the map, its muddiness and the size of its flow.
pub data Chart { freeboards: List<F32>, lands: List<u32>, waters: List<u32> }

pub fn Chart.of(delta: Delta) -> Chart {
  outlets = delta.all_outlets()
  Chart {
    freeboards: List.filled_by(cell_count, cell => F32(delta.freeboard(cell))),
    lands: List.filled_by(cell_count, cell => land(delta, cell).to_bytes()),
    waters: List.filled_by(cell_count, cell => {
      stream(delta.ledger.flows[cell], delta.ledger.still[cell], outlets[cell]).to_bytes()
    }),
  }
}

// The square root gives young ground, which changes fastest, more of the scale.
fn land(delta: Delta, cell: Cell) -> Rgba {
  patch = delta.patches[cell]
  years = F32(delta.tick - patch.rooted_at) / river.ticks_per_year
  embankment: F32 = if delta.grounds[cell].has_embankment() { 1 } else { 0 }
  bed = delta.ledger.beds[cell]
  sandiness = F32(bed.sand) / F32(max(bed.total(), 1))
  rgba(F32(patch.density()), sqrt(min(years / oldest_years, 1)), embankment, sandiness)
}

fn stream(flow: Flow, still: Flow, outlets: Outlets) -> Rgba {
  size = sqrt(min(F32(flow.water) / 500_000, 1))
  current = water.heading(outlets).to_f32() * (size * 0.49) + no_current

  // A trickle is diluted by the bay's own clear water, however muddy it is.
  muddiness = F32(flow.mud) / (F32(flow.water) + 4000) / 5 + F32(still.mud) / 400_000
  rgba(current.x, current.y, min(muddiness, 1), size)
}

// This is a whole number of 255ths, so that it unpacks as exactly zero.
const no_current: F32 = 128.0 / 255.0

// The current that's packed in one of `waters`, whose length is at most 1.
pub fn current_of(packed: Rgba) -> Vec2 { (packed.rg() - no_current) * 2 }
