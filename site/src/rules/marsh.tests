const grown_patch = Patch { cover: 150, rooted_at: 7 }
const mudflat = Ground { clay: -1.0, resting_height: -1.0 }

test "ground is dated from when its marsh took root" {
  expect Patch {}.grown(mudflat, 0.0, 0.0, 90) == Patch { cover: 1, rooted_at: 90 }
  expect grown_patch.grown(mudflat, 0.0, 0.0, 90) == Patch { cover: 151, rooted_at: 7 }
}

test "grown plants stand in water that's too deep for seeds" {
  expect Patch {}.grown(mudflat, -0.4, 0.0, 90).cover == 0
  expect grown_patch.grown(mudflat, -0.4, 0.0, 90).cover == 151
}

test "a fast current tears marsh out" {
  expect grown_patch.grown(mudflat, 0.0, 1.0, 90).cover == 149
}

test "an embankment is bare, however calm it is and however near the waterline" {
  expect grown_patch.grown(Ground { ..mudflat, embankment: 0.01 }, 0.0, 0.0, 90) == Patch {}
}
