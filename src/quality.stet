// Finds stuck values and spikes in one gauge's heights, which have a place for each step.
//
// It looks at the heights as they were sent. Offsets and notes play no part, so marking most of a
// stuck run can't make the rest of it look good.
import ./station { Millimeters, SpikeHeight, Station, StuckReadings }

part proofs/quality

// Readings are neighbors if they're at most this many steps apart, so that a radio that drops one
// or two doesn't end a run.
const reach = 3

pub type Quality = good | stuck | spike

// A reading's quality depends on nothing that's more than this many steps from it.
pub fn margin(station: Station) -> Size { (station.stuck_readings - 1) * reach }

// The rules, for one reading at a time. They state the three steps themselves, so that a change to
// `reach` can't change them too.

pub spec fn height_at(heights: [Millimeters?], at: Int) -> Millimeters? {
  if 0 <= at < heights.size { heights[at] } else { none }
}

// Counts the equal readings that follow on from this one, each within three steps of the last.
pub spec fn run_from(heights: [Millimeters?], at: Int, is_forward: Bool) -> Int {
  decreases if is_forward { heights.size - at } else { at }
  claim result >= 0

  (first, second, third) = if is_forward {
    (at + 1, at + 2, at + 3)
  } else {
    (at - 1, at - 2, at - 3)
  }

  next = if height_at(heights, first) is not none {
    first
  } else if height_at(heights, second) is not none {
    second
  } else {
    third
  }

  if height_at(heights, at) is none or height_at(heights, next) != height_at(heights, at) {
    return 0
  }

  1 + run_from(heights, next, is_forward)
}

pub spec fn run_length(heights: [Millimeters?], at: Int) -> Int {
  if height_at(heights, at) is none { return 0 }
  run_from(heights, at, false) + 1 + run_from(heights, at, true)
}

pub spec fn stands_out(heights: [Millimeters?], at: Int, spike_mm: Int) -> Bool {
  height = height_at(heights, at) else return false
  near = heights[max(at - 3, 0)..min(at + 4, heights.size)]
  neighbors = near.count(it => it is not none) - 1
  far_lower = near.count(it => it is some(other) and other < height - spike_mm)
  far_higher = near.count(it => it is some(other) and other > height + spike_mm)
  neighbors >= 2 and (2 * far_lower > neighbors or 2 * far_higher > neighbors)
}

pub spec fn verdict(heights: [Millimeters?], at: Int, station: Station) -> Quality {
  if run_length(heights, at) >= station.stuck_readings { return :stuck }
  if stands_out(heights, at, station.spike_mm) { :spike } else { :good }
}

// Heights that are further away than the margin make no difference.
pub proof fn margin_is_enough(
  heights: [Millimeters?],
  at: Int,
  from: Int,
  until: Int,
  station: Station,
) {
  require 0 <= from <= at - margin(station), at + margin(station) < until <= heights.size

  claim verdict(heights[from..until], at - from, station) == verdict(heights, at, station)

  run_in_slice(heights, at, from, until, false, station.stuck_readings - 1)
  run_in_slice(heights, at, from, until, true, station.stuck_readings - 1)
}

// Returns the quality of each reading. A step that has none is :good, and still has none to use.
pub fn assess(heights: [Millimeters?], station: Station) -> List<Quality> {
  claim result.size == heights.size
  claim every at, quality in result { quality == verdict(heights, at, station) }

  stuck = find_stuck(heights, station.stuck_readings)
  List.filled_by(heights.size, at => {
    if stuck[at] {
      :stuck
    } else if is_spike(heights, at, station.spike_mm) {
      :spike
    } else {
      :good
    }
  })
}

// A run is a series of equal readings, each a neighbor of the one before. If it's long enough, all
// of it is stuck, from its first reading on.
fn find_stuck(heights: [Millimeters?], stuck_readings: StuckReadings) -> List<Bool> {
  claim result.size == heights.size
  claim every at, is_stuck in result { is_stuck == (run_length(heights, at) >= stuck_readings) }

  var stuck = List.filled(heights.size, false), first = 0, last = 0, count = 0
  for at, height in heights {
    // The run so far is first..=last, and has `count` readings. All before it is settled.
    invariant stuck.size == heights.size and 0 <= first <= last and count >= 0
    invariant if count == 0 {
      last == 0
    } else {
      last < at and heights[last] is not none and count == run_from(heights, last, false) + 1
    }

    invariant every i in 0..at {
      if count == 0 or i > last { heights[i] is none }
    }

    invariant every i in first..at {
      if heights[i] is not none { run_length(heights, i) == run_length(heights, last) }
    }

    invariant every i in 0..first { stuck[i] == (run_length(heights, i) >= stuck_readings) }
    invariant every i in first..heights.size {
      stuck[i] == (i < at and heights[i] is not none and count >= stuck_readings)
    }

    if height is none { continue }
    if height != heights[last] or at - last > reach { (first, count) = (at, 0) }
    last = at
    count += 1
    if count > stuck_readings { stuck[at] = true }
    if count == stuck_readings {
      for earlier in first..=at { stuck[earlier] = heights[earlier] is not none }
    }
  }

  stuck
}

// A spike is far above most of its neighbors, or far below most of them. A rising tide and a
// lasting jump leave half on each side, so neither is one unless readings are missing. With one
// neighbor there's no telling which of the two is wrong.
fn is_spike(heights: [Millimeters?], at: Size, spike_mm: SpikeHeight) -> Bool {
  claim result == stands_out(heights, at, spike_mm)

  height = heights[at] else return false
  var neighbors = 0, far_lower = 0, far_higher = 0
  for other in max(at - reach, 0)..min(at + reach + 1, heights.size) {
    invariant neighbors
      == heights[max(at - 3, 0)..other].count(it => it is not none)
        - (if other > at { 1 } else { 0 })

    // The prover could find this one alone. It's here so that the three read alike.
    invariant far_lower
      == heights[max(at - 3, 0)..other].count(it => it is some(near) and near < height - spike_mm)
    invariant far_higher
      == heights[max(at - 3, 0)..other].count(it => it is some(near) and near > height + spike_mm)

    if other == at { continue }
    neighbor = heights[other] else continue
    neighbors += 1
    if height - neighbor > spike_mm { far_lower += 1 }
    if neighbor - height > spike_mm { far_higher += 1 }
  }

  neighbors >= 2 and 2 * max(far_lower, far_higher) > neighbors
}
