part of quality

proof fn first_reading(heights: [Millimeters?], at: Int) {
  require 0 <= at < heights.size, every i in 0..at { heights[i] is none }

  claim run_from(heights, at, false) == 0
}

proof fn last_reading(heights: [Millimeters?], at: Int) {
  require 0 <= at < heights.size, every i in at + 1..heights.size { heights[i] is none }

  claim run_from(heights, at, true) == 0
}

// Two readings with none between them are in the same run, or else end one and begin another.
proof fn next_reading(heights: [Millimeters?], last: Int, at: Int) {
  require 0 <= last < at < heights.size, heights[last] is not none, heights[at] is not none
  require every i in last + 1..at { heights[i] is none }

  claim if heights[last] == heights[at] and at - last <= 3 {
    run_from(heights, at, false) == run_from(heights, last, false) + 1
      and run_from(heights, last, true) == run_from(heights, at, true) + 1
  } else {
    run_from(heights, at, false) == 0 and run_from(heights, last, true) == 0
  }
}

// Following a run for `limit` readings goes no further than three times as many steps.
proof fn run_in_slice(
  heights: [Millimeters?],
  at: Int,
  from: Int,
  until: Int,
  is_forward: Bool,
  limit: Int,
) {
  require 0 <= from <= at < until <= heights.size, limit >= 0
  require if is_forward { at + 3 * limit < until } else { from <= at - 3 * limit }
  decreases limit

  claim min(run_from(heights[from..until], at - from, is_forward), limit)
    == min(run_from(heights, at, is_forward), limit)

  if limit == 0 { return }
  (first, second, third) = if is_forward {
    (at + 1, at + 2, at + 3)
  } else {
    (at - 1, at - 2, at - 3)
  }

  run_in_slice(heights, first, from, until, is_forward, limit - 1)
  run_in_slice(heights, second, from, until, is_forward, limit - 1)
  run_in_slice(heights, third, from, until, is_forward, limit - 1)
}

proof fn spike_in_slice(heights: [Millimeters?], at: Int, from: Int, until: Int, spike_mm: Int) {
  require 0 <= from <= at - 3, at + 3 < until <= heights.size

  claim stands_out(heights[from..until], at - from, spike_mm) == stands_out(heights, at, spike_mm)
}
