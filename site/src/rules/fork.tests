test "a fork divides in proportion to its outlets" {
  branches = divide(Flow { water: 900, sand: 90, mud: 9 }, [0, 2, 0, 0, 1, 0])
  expect branches[1] == Flow { water: 600, sand: 60, mud: 6 }
  expect branches[4] == Flow { water: 300, sand: 30, mud: 3 }
}

test "a flow that doesn't divide evenly still all leaves" {
  branches = divide(Flow { water: 10, sand: 1 }, [5, 5, 5, 0, 0, 0])
  expect branches.map(branch => branch.water) == [3, 3, 4, 0, 0, 0]
  expect branches.map(branch => branch.sand) == [0, 0, 1, 0, 0, 0]
}
