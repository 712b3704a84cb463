pub fn run_for(edit delta: Delta, ticks: Size) {
  for _ in 0..ticks { delta.step() }
}

test "the river crosses the bay to the sea, and keeps off the hills" {
  var delta = Delta(1)
  run_for(edit delta, 400)
  expect delta.ledger.offshore.water > delta.ledger.delivered.water / 4
  for cell, flow in delta.ledger.flows {
    if delta.height(cell) > 1.0 { expect flow == Flow {} }
  }
}
