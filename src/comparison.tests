// Returns the outvoted gauge and the spread, with a tolerance of 20 mm.
fn outcome(heights: Heights) -> (Gauge?, Int)? {
  compare(0, heights, 20).map(it => (it.outvoted, it.spread))
}

test "two that agree outvote a third that agrees with neither" {
  expect outcome([41, 0, 20]) == (0, 41)
  expect outcome([0, -21, 20]) == (1, 41)
  expect outcome([5, 5, 900]) == (2, 895)
}

test "one that agrees with both of the others leaves no dispute" {
  expect outcome([0, 20, 40]) is none
  expect outcome([20, 40, 0]) is none
  expect outcome([0, 10, 20]) is none
}

test "a time is undecided if no two agree" {
  expect outcome([0, 42, 21]) == (none, 42)
  expect outcome([0, none, 21]) == (none, 21)
}

test "a gauge with no height isn't outvoted, and one height is no dispute" {
  expect outcome([none, 0, 20]) is none
  expect outcome([none, 900, none]) is none
  expect outcome([none, none, none]) is none
}

test "the furthest heights can be compared, with no tolerance at all" {
  expect compare(0, [2_000_000_000, -2_000_000_000, 2_000_000_000], 0)
    == Dispute { time: 0, outvoted: 1, spread: 4_000_000_000 }
}
