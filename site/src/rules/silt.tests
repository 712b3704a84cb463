const muddy = Flow { water: 100_000, sand: 140_000, mud: 300_000 }

fn at_speed(speed: F64) -> Stream { Stream { flow: muddy, depth: 1.0, speed } }

test "a fast current scours, and drops nothing" {
  expect at_speed(2.0).settling() == Sediment {}
  expect at_speed(2.0).scouring() > 0.0
}

test "a slow current drops its sand far sooner than its mud, and scours nothing" {
  dropped = at_speed(0.2).settling()
  expect dropped.sand > muddy.sand / 4
  expect 0 < dropped.mud < muddy.mud / 20
  expect at_speed(0.2).scouring() == 0.0
}

test "nothing settles on dry ground" {
  expect Stream { ..at_speed(0.2), depth: -0.1 }.settling() == Sediment {}
}

test "marsh traps mud, and holds a bank" {
  expect Stream { ..at_speed(0.2), marsh: 1.0 }.settling().mud > at_speed(0.2).settling().mud * 2
  expect at_speed(1.0).undercutting(1.0, 1.0) < at_speed(1.0).undercutting(1.0, 0.0) / 5.0
}

expect scoop(Sediment { sand: 100, mud: 300 }, 100.0) == Sediment { sand: 25, mud: 75 }
expect scoop(Sediment {}, 100.0) == Sediment {}

test "a channel that has run for thirty years chokes on sand that it once carried" {
  flow = Flow { water: 300_000, sand: 420_000 }
  var bottom = Ground { clay: -2.0, resting_height: -2.0 }
  expect Stream { flow, depth: 2.0, speed: speed(flow, 2.0, bottom) }.settling().sand == 0
  for _ in 0..30 * 240 { bottom.gather_snags(flow) }
  expect Stream { flow, depth: 2.0, speed: speed(flow, 2.0, bottom) }.settling().sand > 50_000
}
