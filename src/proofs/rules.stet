part of rules

// A streak is the number of usable readings in a row, up to the number that makes a gauge steady.
proof fn streak_is_counted(evidence: Evidence, gauge: Gauge, from: Int, until: Int) {
  spec streak = evidence.selector(Selector {}, from, until).streaks[gauge]
  spec settle = evidence.station.settle_readings

  require from <= until <= from + Size.largest()
  decreases until - from

  claim streak <= settle and streak <= until - from
  claim every slot in until - streak..until { evidence.is_usable(gauge, slot) }
  claim streak == settle
    or streak == until - from
    or not evidence.is_usable(gauge, until - streak - 1)

  if until > from { streak_is_counted(evidence, gauge, from, until - 1) }
}

// Only one gauge can be outvoted, and then the other two are usable.
proof fn gap_is_exact(evidence: Evidence, start: Selector, from: Int, slot: Int) {
  spec is_gap = evidence.eligible(0, slot) is none
    and evidence.eligible(1, slot) is none
    and evidence.eligible(2, slot) is none

  require from <= slot

  claim match evidence.chosen(start, from, slot) {
    some(sample) => not is_gap and sample.reading.time == slot * evidence.station.step
    none => is_gap
  }
}

// Preferences have no say in which readings are usable.
proof fn judged_alike(evidence: Evidence, preferences: [Preference], slot: Int) {
  spec other = Evidence { ..evidence, preferences }

  claim every gauge: Gauge {
    evidence.eligible(gauge, slot) == other.eligible(gauge, slot)
  }

  claim evidence.dispute(slot) == other.dispute(slot)
  claim every gauge: Gauge { evidence.usable(gauge, slot) == other.usable(gauge, slot) }
}

// In these two, leaving out preferences that don't cover a time keeps the best gauge then.

proof fn later_ones_miss(preferences: [Preference], kept: Int, time: Int) {
  require 0 <= kept <= preferences.size
  require every it in preferences[kept..] { not (it.period.from <= time < it.period.until) }

  claim best_at(preferences, time) == best_at(preferences[..kept], time)

  if kept < preferences.size {
    later_ones_miss(preferences[..preferences.size - 1], kept, time)
  }
}

proof fn one_misses(preferences: [Preference], at: Int, time: Int) {
  require 0 <= at < preferences.size, time < preferences[at].period.from

  claim best_at(preferences, time) == best_at(preferences[..at] + preferences[at + 1..], time)

  if at < preferences.size - 1 { one_misses(preferences[..preferences.size - 1], at, time) }
}
