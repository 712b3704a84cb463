expect season(60) == "spring flood" and strength(60) == 1.5
expect season(180) == "autumn low water" and strength(180) == 0.5
expect year(239) == 1 and year(240) == 2
expect inflow(0, 5) == Flow { water: 500_000, sand: 700_000, mud: 1_600_000 }
