import math
import ./delta { drop_mud, wear_wall }
import ./setups { draw, run_for }

test "every village starts with most of its homes, whatever the bay" {
  for village in found_all(Delta(each(1, 2, 3, 4, 5, 96))) {
    expect village.homes() > lot_count / 2 and village.fortune() == :sinking
  }
}

test "a village drowns with its marsh, and is settled again when marsh returns" {
  var delta = Delta(1)
  var village = Village("Saltwick", coast.islands[1], delta)
  for lot in village.lots { draw(edit delta, :cut, [lot.place, lot.place]) }

  village.review(delta)
  expect village.fortune() == :drowned and village.lots[0].house == :ruined

  village.review(Delta(1))
  expect village.fortune() == :gaining and village.lots[0].house == :lived_in
}

test "nobody settles on a wall that's near the waterline, until it has been washed away" {
  set_time_limit(2m)
  var delta = Delta(1)
  var village = Village("Saltwick", coast.islands[1], delta)
  cell = grid.cell_at(village.lots[0].place)
  delta.embank(cell)
  wear_wall(edit delta, cell, 25)
  for _ in 0..210 {
    delta.step()
    village.review(delta)
  }

  expect 0.0 < delta.freeboard(cell) < 1.0 and delta.grounds[cell].embankment > 0.0
  expect village.lots[0].house == :ruined

  wear_wall(edit delta, cell, 25)
  run_for(edit delta, 210)
  village.review(delta)
  expect village.lots[0].house == :lived_in
}

test "a village is too high once eight of its lots are, by mud or by rock, and not at seven" {
  var delta = Delta(1)
  var village = Village("Saltwick", coast.islands[1], delta)
  is_rock = each(false, true)
  for k, lot in copy village.lots {
    cell = grid.cell_at(lot.place)
    if is_rock { delta.embank(cell) } else { drop_mud(edit delta, cell, 20_000_000) }
    village.review(delta)
    expect (village.fortune() == :too_high) == (k + 1 >= 8)
  }
}

test "thin marsh keeps the houses that it has, but gets no new ones" {
  house: House = each(:unbuilt, :lived_in, :ruined)
  expect house.on(marsh.Patch { cover: 150 }) == house
}

fn send_river_to_reedham(edit delta: Delta) {
  draw(edit delta, :cut, [vec2(80.0, 17.0), vec2(106.0, 24.0)])
  draw(edit delta, :embankment, [vec2(70.0, 8.0), vec2(74.0, 24.0), vec2(105.0, 30.0)])
}

test "a village that's sent the river gains ground, while the others sink" {
  set_time_limit(2m)
  var delta = Delta(1)
  send_river_to_reedham(edit delta)
  var villages = found_all(delta)
  run_for(edit delta, 360)
  for edit village in villages { village.review(delta) }
  expect villages.map(village => village.fortune())
    == [:sinking, :sinking, :sinking, :sinking, :gaining]
}

fn ring(edit delta: Delta, center: Place, radius: F64) {
  corners = List.filled_by(25, k => {
    angle = F64(k) * math.tau / 24.0
    center + vec2(angle.cos(), angle.sin()) * radius
  })

  draw(edit delta, :embankment, corners)
}

test "a village that's ringed by a wall still sinks, though the river is sent to it" {
  set_time_limit(2m)
  var delta = Delta(1)
  send_river_to_reedham(edit delta)
  ring(edit delta, coast.islands[4], 6.5)
  var village = Village("Reedham", coast.islands[4], delta)
  run_for(edit delta, 360)
  village.review(delta)
  expect village.fortune() == :sinking
}

test "a village gains by mud that lands near it just when no wall shuts that out" (
  bay: u8,
  island: u8,
  size: u8,
  spot: u16,
  is_ringed: Bool,
) {
  set_time_limit(10m)
  var delta = Delta(bay)
  (center, radius) = (coast.islands[island % 5], 6.5 + F64(size) / 200.0)
  var village = Village("Ely", center, delta)
  if is_ringed { ring(edit delta, center, radius) }

  nearby =
    grid.cells_along(center, center, 9.0).filter(cell => delta.grounds[cell].embankment == 0.0)
  cell = nearby[Int(spot) % nearby.size]
  drop_mud(edit delta, cell, 100_000)
  village.review(delta)
  is_shut_out = is_ringed and (grid.center(cell) - center).length() > radius
  expect village.fortune() == if is_shut_out { :sinking } else { :gaining }
}
