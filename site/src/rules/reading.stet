// What a gauge reads at one cell.
import ./delta { Delta }
import ./fork
import ./grid { Cell }

pub type Surface = hill | embankment | marsh(years: Int) | bare_ground | open_water

// `entering` and `leaving` are in liters a second. `leaving` has a flow for each of the six sides,
// and is empty if the water has no way out. Water that lies still in a pond is in neither.
pub data Reading {
  surface: Surface,
  freeboard: F64,
  has_still_water: Bool,
  entering: Int,
  leaving: List<Int>,
}

pub fn Reading.at(delta: Delta, cell: Cell) -> Reading {
  claim result.entering == delta.ledger.flows[cell].water
  claim result.leaving.is_empty() == (fork.total_draw(delta.outlets_of(cell)) == 0)
  claim result.leaving.is_empty() or result.leaving.sum() == result.entering

  // A wall is always called a wall. Apart from that and marsh, what's under water is called water.
  spec is_wall = delta.grounds[cell].embankment > 0.0
  claim identical(result.freeboard, delta.freeboard(cell))
  claim (result.surface == :embankment) == is_wall
  claim (result.surface is :marsh(_)) == (not is_wall and delta.patches[cell].is_established())
  claim if result.surface == :open_water { not (result.freeboard >= 0.0) }
  claim if result.surface is :hill | :bare_ground { result.freeboard >= 0.0 }

  (flow, outlets) = (delta.ledger.flows[cell], delta.outlets_of(cell))
  var leaving = List<Int>()
  if fork.total_draw(outlets) > 0 {
    leaving = fork.divide(flow, outlets).map(branch => branch.water)
  }

  Reading {
    surface: surface_at(delta, cell),
    freeboard: delta.freeboard(cell),
    has_still_water: delta.ledger.still[cell].water > 0 and delta.freeboard(cell) < 0.0,
    entering: flow.water,
    leaving,
  }
}

fn surface_at(delta: Delta, cell: Cell) -> Surface {
  (ground, patch) = (delta.grounds[cell], delta.patches[cell])
  if ground.has_embankment() { return :embankment }
  if patch.is_established() { return :marsh(patch.years_old(delta.tick)) }

  is_dry = delta.freeboard(cell) >= 0.0
  if not is_dry { :open_water } else if ground.is_hill() { :hill } else { :bare_ground }
}
