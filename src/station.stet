// What's fixed when a store is made: the gauges, their clock and the thresholds.
import ./times

pub const gauge_count = 3

// A gauge is known by its place in the usual ranking.
pub type Gauge = Int where 0 <= it < gauge_count
pub const ranks: [Gauge; gauge_count] = [0, 1, 2]
pub const usual_best: Gauge = 0

pub type Millimeters = Int where -1_000_000_000 <= it <= 1_000_000_000
pub type ToleranceHeight = Int where 0 <= it <= 1_000_000_000

// The seconds between readings. Every day begins on a step.
pub type Step = Int
  where 1 <= it <= times.day_seconds and times.day_seconds % it == 0, "has to divide a day evenly"

const smallest_stuck = 2

// All that a saved store may have, since older versions took more than `stuck_range` does.
pub type StuckReadings = Int where smallest_stuck <= it <= 100_000

pub type SettleReadings = Int where it >= 1, "has to be 1 or more"
pub type SpikeHeight = Int where it >= 1, "has to be 1 or more"

// The tide stands still for minutes as it turns, so a stuck run has to last longer than that.
pub fn default_stuck(step: Step) -> StuckReadings { max(30 * 60 / step, 30) }

// Returns the smallest and the largest that a new store may have. A block is built with a margin
// that grows with the length of a stuck run, which is why that has a limit.
pub fn stuck_range(step: Step) -> (StuckReadings, StuckReadings) {
  (smallest_stuck, max(times.day_seconds / step, 30))
}

pub data Station {
  names: [Text; gauge_count],
  step: Step,
  stuck_readings: StuckReadings,    // This many equal readings in a row are stuck.
  spike_mm: SpikeHeight,            // A reading that stands out by more than this is a spike.
  settle_readings: SettleReadings,  // A gauge is steady after this many usable readings in a row.
}
