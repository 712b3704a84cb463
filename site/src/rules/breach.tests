test "a flood breaks straight through the thinner bank" {
  gap = weakest_bank(delta.perched_channel(0.5)) else panic("the bank held")
  expect gap.to - gap.from == grid.directions[0] * 5.0
}

test "a river that's hardly above the bay keeps its banks" {
  expect weakest_bank(delta.perched_channel(0.05)) is none
}
