// What a gauge reads at one cell.
import ./delta { Delta }
import ./fork
import ./grid { Cell }

pub type Surface = hill | embankment | marsh(years: Int) | bare_ground | open_water

// `entering` and `leaving` are in liters a second. `leaving` has a flow for each of the six sides,
// and is empty if the water has no way out. Water that lies still in a pond is in neither.
pub data Reading {
  surface: Surface,
  freeboard: F64,
  has_still_water: Bool,
  entering: Int,
  leaving: List<Int>,
}

pub fn Reading.at(delta: Delta, cell: Cell) -> Reading {
  claim result.entering == delta.ledger.flows[cell].water
  claim result.leaving.is_empty() == (fork.total_draw(delta.outlets_of(cell)) == 0)
  claim result.leaving.is_empty() or result.leaving.sum() == result.entering

  (flow, outlets) = (delta.ledger.flows[cell], delta.outlets_of(cell))
  var leaving = List<Int>()
  if fork.total_draw(outlets) > 0 {
    leaving = fork.divide(flow, outlets).map(branch => branch.water)
  }

  Reading {
    surface: surface_at(delta, cell),
    freeboard: delta.freeboard(cell),
    has_still_water: delta.ledger.still[cell].water > 0 and delta.freeboard(cell) < 0.0,
    entering: flow.water,
    leaving,
  }
}

fn surface_at(delta: Delta, cell: Cell) -> Surface {
  (ground, patch) = (delta.grounds[cell], delta.patches[cell])
  if patch.is_established() { return :marsh(patch.years_old(delta.tick)) }

  if ground.is_hill() { return :hill }
  if ground.embankment > 0.0 { return :embankment }
  if delta.freeboard(cell) >= 0.0 { :bare_ground } else { :open_water }
}
