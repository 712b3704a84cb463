import random
import vectors { vec2 }
import ./pond { bay_with_wall }
import ./river
import ./setups { draw, has_way_to, run_behind_wall, run_for, wall_off, water_near }

test "water pours over a wall only if it tops it, and there's lower water beyond" {
  wall: Cell = 50 * grid.columns + 80
  for (above, below, pours) in [(1.7, 0.5, true), (1.5, 0.5, false), (1.7, 1.65, false)] {
    waters = List.filled_by(grid.cell_count, cell => {
      Water { level: if cell / grid.columns <= 50 { above } else { below }, ease: 1.0 }
    })

    expect pours_over(wall, waters, bay_with_wall(1.6)) == pours
  }
}

test "a river that's dammed from hill to hill rises, and washes the dam out" {
  set_time_limit(2m)
  var delta = Delta(1)
  wall_off(edit delta, [])
  dam_size = delta.grounds.count(ground => ground.embankment > 0.0)
  run_for(edit delta, 20)
  expect water_near(delta, vec2(80.0, 21.0)) == 0
  run_for(edit delta, 700)
  expect delta.grounds.count(ground => ground.embankment > 0.0) < dam_size
  expect delta.ledger.flows[40 * grid.columns..].sum(flow => flow.water) > 50_000_000
}

// The upper wall is near the river's mouth, so that its pond soon fills.
test "whatever lies beyond it, a wall has a gap within a year of a pond's topping it" {
  set_time_limit(20m)
  bay: u32 = each(1, 2, 3, 4, 5, 6)
  var delta = Delta(bay), chance = random.new(bay)
  corners =
    [50.0, 82.0, 110.0].map(x => vec2(x + chance.float() * 8.0, 15.0 + chance.float() * 9.0))
  for layer in 0..1 + bay % 2 {
    line = [vec2(45.0, 3.5)] + corners + [vec2(120.0, 3.5)]
    draw(edit delta, :embankment, line.map(place => place + vec2(0.0, F64(layer) * 1.5)))
  }

  wall = List<grid.Cell>
    .filled_by(grid.cell_count, cell => cell)
    .filter(cell => delta.grounds[cell].embankment > 0.0 and not delta.grounds[cell].is_hill())

  // Beyond it is the sea, or one more pond, or two.
  for k in 0..bay % 3 {
    y = 32.0 + F64(k) * 15.0 + chance.float() * 10.0
    draw(edit delta, :embankment, [vec2(0.0, y), vec2(160.0, y)])
  }

  beyond = grid.cell_at(vec2(84.0, 29.0))
  while wall.all(cell => delta.freeboard(cell) >= 0.0) {
    expect delta.tick < 6 * river.ticks_per_year and not has_way_to(delta, beyond)
    run_for(edit delta, 5)
  }

  topped = delta.tick
  while not has_way_to(delta, beyond) {
    expect delta.tick < topped + river.ticks_per_year
    run_for(edit delta, 5)
  }
}

test "a wall isn't worn when a level beside it leaps, as the shore there floods" {
  var delta = Delta(75)
  wall_off(edit delta, [])
  run_behind_wall(edit delta, 120)
}

test "a wall holds where it meets low hillside" {
  set_time_limit(2m)
  var delta = Delta(0)
  wall_off(edit delta, [(202, 196), (112, 0), (170, 177), (198, 94)])
  run_behind_wall(edit delta, river.ticks_per_year)
}
