const floor = Ground { clay: -2.0, resting_height: -2.0 }
const meter_of_mud = Sediment { mud: 10_000_000 }

test "ground sinks toward where it began, and no further" {
  var loaded = floor, bare = floor
  for _ in 0..2400 {
    loaded.sink(meter_of_mud)
    bare.sink(Sediment {})
  }

  expect -1.12 < loaded.height(meter_of_mud) < -1.11 and bare == floor
}

test "a current can't reach what has sunk deep, or lies under an embankment" {
  sunk = Ground { ..floor, clay: -2.7 }
  expect (sunk.loose_liters(meter_of_mud) - 5_000_000.0).abs() < 1.0
  expect Ground { ..floor, embankment: 0.1 }.loose_liters(meter_of_mud) == 0.0
}
