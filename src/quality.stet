// Finds stuck values and spikes in one gauge's heights, which have a place for each step.
//
// It looks at the heights as they were sent. Offsets and notes play no part, so marking most of a
// stuck run can't make the rest of it look good.
import ./station { Millimeters, Station, StuckReadings }

// Readings are neighbors if they're at most this many steps apart, so that a radio that drops one
// or two hides nothing.
const reach = 3

pub type Quality = good | stuck | spike

// A reading's quality depends on nothing that's more than this many steps from it.
pub fn margin(station: Station) -> Size { (station.stuck_readings - 1) * reach }

// Returns the quality of each reading. A step that has none is :good, and still has none to use.
pub fn assess(heights: [Millimeters?], station: Station) -> List<Quality> {
  claim result.size == heights.size

  stuck = find_stuck(heights, station.stuck_readings)
  List.filled_by(heights.size, at => {
    if stuck[at] {
      :stuck
    } else if is_spike(heights, at, station.spike_mm) {
      :spike
    } else {
      :good
    }
  })
}

// A run is a series of equal readings, each a neighbor of the one before. If it's long enough, all
// of it is stuck, from its first reading on.
fn find_stuck(heights: [Millimeters?], stuck_readings: StuckReadings) -> List<Bool> {
  claim result.size == heights.size

  var stuck = List.filled(heights.size, false), first = 0, last = 0, count = 0
  for at, height in heights {
    if height is none { continue }
    if height != heights[last] or at - last > reach { (first, count) = (at, 0) }
    last = at
    count += 1
    if count > stuck_readings { stuck[at] = true }
    if count == stuck_readings {
      for earlier in first..=at { stuck[earlier] = heights[earlier] is not none }
    }
  }

  stuck
}

// A spike is far above most of its neighbors, or far below most of them. A rising tide and a
// lasting jump leave half on each side, so neither is one. With one neighbor there's no telling
// which of the two is wrong.
fn is_spike(heights: [Millimeters?], at: Size, spike_mm: Int) -> Bool {
  height = heights[at] else return false
  var neighbors = 0, far_lower = 0, far_higher = 0
  for other in max(at - reach, 0)..min(at + reach + 1, heights.size) {
    if other == at { continue }
    neighbor = heights[other] else continue
    neighbors += 1
    if height - neighbor > spike_mm { far_lower += 1 }
    if neighbor - height > spike_mm { far_higher += 1 }
  }

  neighbors >= 2 and 2 * max(far_lower, far_higher) > neighbors
}
