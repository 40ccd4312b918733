part of quality

// Following a run for `limit` readings goes no further than three times as many steps.
proof fn run_in_slice(
  heights: [Millimeters?],
  at: Int,
  from: Int,
  until: Int,
  is_forward: Bool,
  limit: Int,
) {
  require 0 <= from <= at < until <= heights.size, limit >= 0
  require if is_forward { at + 3 * limit < until } else { from <= at - 3 * limit }
  decreases limit

  claim min(run_from(heights[from..until], at - from, is_forward), limit)
    == min(run_from(heights, at, is_forward), limit)

  if limit == 0 { return }
  (first, second, third) = if is_forward {
    (at + 1, at + 2, at + 3)
  } else {
    (at - 1, at - 2, at - 3)
  }

  run_in_slice(heights, first, from, until, is_forward, limit - 1)
  run_in_slice(heights, second, from, until, is_forward, limit - 1)
  run_in_slice(heights, third, from, until, is_forward, limit - 1)
}
