// Chooses a gauge at each step, given which of them have a usable reading, and which is best then.
import ./station { Gauge, SettleReadings, gauge_count }

// All that the choice remembers of the past, and so all that one block hands to the next.
pub data Selector {
  in_use: Gauge? = none,  // The last gauge that was chosen. A gap doesn't change it.

  // Each gauge's usable readings in a row. They stop counting once it's steady, so that a change to
  // old data soon stops making a difference, and the rebuilding can stop there.
  streaks: [Size; gauge_count] = [0; gauge_count],
}

// The limit of a Size is only here to give every selector an answer.
pub spec fn next_streak(streak: Size, is_usable: Bool, settle: SettleReadings) -> Size {
  if is_usable { min(min(streak + 1, settle), Size.largest()) } else { 0 }
}

// The best gauge comes first, and the other two keep their usual order.
pub spec fn outranks(gauge: Gauge, other: Gauge, best: Gauge) -> Bool {
  other != best and (gauge == best or gauge < other)
}

// The whole rule. The series stays with its gauge until that isn't usable, or a better one is
// steady. Then it takes the best steady gauge, or else the one that has been usable for longest.
pub spec fn Selector.after_step(
  self,
  usable: [Bool; gauge_count],
  best: Gauge,
  settle: SettleReadings,
) -> Selector {
  streaks: [Size; gauge_count] = [
    next_streak(@streaks[0], usable[0], settle),
    next_streak(@streaks[1], usable[1], settle),
    next_streak(@streaks[2], usable[2], settle),
  ]
  second: Gauge = if best == 0 { 1 } else { 0 }
  third: Gauge = if best == 2 { 1 } else { 2 }
  (a, b, c) = (streaks[best], streaks[second], streaks[third])
  steady: Gauge? = if a == settle {
    best
  } else if b == settle {
    second
  } else if c == settle {
    third
  } else {
    none
  }

  longest: Gauge = if a >= max(b, c) { best } else if b >= c { second } else { third }
  in_use: Gauge? = if not (usable[0] or usable[1] or usable[2]) {
    @in_use
  } else if @in_use is some(was) and usable[was] {
    if steady is some(it) and outranks(it, was, best) { it } else { was }
  } else {
    steady else longest
  }

  Selector { in_use, streaks }
}

// Returns the gauge whose reading is chosen at the next step, or none for a gap.
pub fn Selector.choose(
  edit self,
  usable: [Bool; gauge_count],
  best: Gauge,
  settle: SettleReadings,
) -> Gauge? {
  claim self == (old self).after_step(usable, best, settle)

  // There's a gap exactly when no gauge is usable.
  claim if result is some(chosen) { usable[chosen] and @in_use == chosen }
  claim if result is none { not usable.has(true) and @in_use == old @in_use }
  claim every gauge in 0..gauge_count {
    @streaks[gauge] == if usable[gauge] { min((old @streaks)[gauge] + 1, settle) } else { 0 }
  }

  // A gauge that still works is left only for a better one that's steady.
  claim if result is some(chosen) and old @in_use is some(was) and usable[was] and chosen != was {
    outranks(chosen, was, best) and @streaks[chosen] == settle
  }

  // No steady gauge is passed over for a worse one.
  claim every gauge in 0..gauge_count {
    if @streaks[gauge] == settle { result is some(chosen) and not outranks(gauge, chosen, best) }
  }

  for gauge in 0..gauge_count {
    @streaks[gauge] = if usable[gauge] { min(@streaks[gauge] + 1, settle) } else { 0 }
  }

  var chosen = @steadiest(best)
  if not usable[chosen] { return none }
  if @in_use is some(was) and usable[was] {
    is_better = place(chosen, best) < place(was, best)
    if not (is_better and @streaks[chosen] == settle) { chosen = was }
  }

  @in_use = chosen
  chosen
}

// A better gauge has a lower place.
fn place(gauge: Gauge, best: Gauge) -> Int {
  if gauge == best { 0 } else { gauge + 1 }
}

// Returns the gauge with the longest streak, or the best of those that tie.
fn Selector.steadiest(self, best: Gauge) -> Gauge {
  var found: Gauge = best
  for gauge in 0..gauge_count {
    if @streaks[gauge] > @streaks[found] { found = gauge }
  }

  found
}

// Returns the selector as it is after one or more steps with no usable reading.
pub fn Selector.after_gap(self) -> Selector {
  claim every best: Gauge, settle: SettleReadings {
    result == @after_step([false; gauge_count], best, settle)
  }

  Selector { in_use: @in_use }
}
