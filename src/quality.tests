const small = Station {
  names: ["a", "b", "c"],
  step: 60,
  stuck_readings: 4,
  spike_mm: 100,
  settle_readings: 3,
}

// Takes heights between spaces, with _ for a missing one. Returns S for stuck, ^ for a spike, and a
// dot for the rest.
fn picture(heights: Str) -> Text {
  assess(heights.words().map(word => Millimeters.of(try word.to_int())), small)
    .map(quality => match quality {
      :good => "."
      :stuck => "S"
      :spike => "^"
    })
    .join("")
}

test "a long enough run is stuck from its first reading" {
  expect picture("1 5 5 5 6") == "....."
  expect picture("1 5 5 5 5 6") == ".SSSS."
  expect picture("5 5 5 5 5 6 6 6 6") == "SSSSSSSSS"
}

test "two lost readings don't hide a stuck gauge, and three end its run" {
  expect picture("5 5 _ _ 5 5") == "SS..SS"
  expect picture("5 5 _ _ _ 5 5") == "......."
}

test "a spike may be up to three readings wide, and its neighbors stay good" {
  expect picture("1 2 3 900 4 5 6") == "...^..."
  expect picture("1 2 3 -900 4 5 6") == "...^..."
  expect picture("1 2 3 4 900 901 902 5 6 7 8") == "....^^^...."
  expect picture("1 2 3 900 4 900 5 6 7") == "...^.^..."
}

test "a spike has to stand out by more than the threshold" {
  expect picture("0 0 0 100 0 0 0") == "......."
  expect picture("0 0 0 101 0 0 0") == "...^..."
}

test "the newest reading can be a spike, if it has two neighbors" {
  expect picture("1 2 3 900") == "...^"
  expect picture("1 900") == ".."
}

test "a steep tide and a lasting jump aren't spikes" {
  expect picture("0 50 100 150 200 250 300 350") == "........"
  expect picture("1 2 3 4 901 902 903 904") == "........"
}

// The next two are faults that the rules let through, as NOTES.md says.

test "one spike ends a stuck run" { expect picture("5 5 5 900 5 5 5") == "...^..." }

test "a lost reading can tip the vote on a wide spike or a jump" {
  expect picture("1 2 3 _ _ 900 901 902 4 5 6") == ".......^^.."
  expect picture("1 2 3 4 901 _ 903 904 905") == "....^...."
}

type Level = Int where 0 <= it <= 2

test "only what's within the margin decides a reading's quality" (levels: List<Level?>) {
  station = Station { ..small, stuck_readings: each(2, 3) }
  heights: List<Millimeters?> = levels.map(level => Millimeters.of(100 * try level))
  for at, quality in assess(heights, station) {
    from = max(at - margin(station), 0)
    until = min(at + margin(station) + 1, heights.size)
    expect assess(heights[from..until], station)[at - from] == quality
  }
}
