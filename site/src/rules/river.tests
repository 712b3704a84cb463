expect season(60) == "spring flood" and strength(60) == 1.5
expect season(180) == "autumn low water" and strength(180) == 0.5
expect year(239) == 1 and year(240) == 2
expect inflow(0, 5) == Flow { water: 500_000, sand: 700_000, mud: 1_600_000 }

test "a great flood comes in the first spring, and every sixth after that" {
  floods = List<Size>.filled_by(20 * ticks_per_year, tick => tick).filter(is_breaking_banks)
  expect floods.map(year) == [1, 7, 13, 19]
  expect floods.all(tick => season(tick) == "spring flood")
}
