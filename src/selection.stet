// Chooses a gauge at each step, given which of them have a usable reading.
import ./station { Gauge, SettleReadings, gauge_count }

// All that the choice remembers of the past, and so all that one block hands to the next.
pub data Selector {
  in_use: Gauge? = none,  // The last gauge that was chosen. A gap doesn't change it.

  // Each gauge's usable readings in a row. They stop counting once it's steady, so that a change to
  // old data soon stops making a difference, and the rebuilding can stop there.
  streaks: [Size; gauge_count] = [0; gauge_count],
}

// Returns the gauge whose reading is preferred at the next step, or none for a gap.
pub fn Selector.choose(edit self, usable: [Bool; gauge_count], settle: SettleReadings) -> Gauge? {
  // There's a gap exactly when no gauge is usable.
  claim if result is some(chosen) { usable[chosen] and @in_use == chosen }
  claim if result is none { not usable.has(true) and @in_use == old @in_use }
  claim every gauge in 0..gauge_count {
    @streaks[gauge] == if usable[gauge] { min((old @streaks)[gauge] + 1, settle) } else { 0 }
  }

  // A gauge that still works is left only for a better one that's steady.
  claim if result is some(chosen) and old @in_use is some(was) and usable[was] and chosen != was {
    chosen < was and @streaks[chosen] == settle
  }

  // No steady gauge is passed over for a worse one.
  claim every gauge in 0..gauge_count {
    if @streaks[gauge] == settle { result is some(chosen) and chosen <= gauge }
  }

  for gauge in 0..gauge_count {
    @streaks[gauge] = if usable[gauge] { min(@streaks[gauge] + 1, settle) } else { 0 }
  }

  var chosen = @steadiest()
  if not usable[chosen] { return none }
  if @in_use is some(was) and usable[was] and not (chosen < was and @streaks[chosen] == settle) {
    chosen = was
  }

  @in_use = chosen
  chosen
}

// Returns the gauge with the longest streak, or the best of those that tie.
fn Selector.steadiest(self) -> Gauge {
  var found: Gauge = 0
  for gauge in 1..gauge_count {
    if @streaks[gauge] > @streaks[found] { found = gauge }
  }

  found
}

// Returns the selector as it is after one or more steps with no usable reading.
pub fn Selector.after_gap(self) -> Selector { Selector { in_use: @in_use } }
