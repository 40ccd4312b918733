part of rules

proof fn preferred_is_usable(evidence: Evidence, start: Selector, from: Int, slot: Int) {
  require from <= slot

  claim match evidence.preferred(start, from, slot) {
    some(sample) => evidence.usable(sample.gauge, slot) == sample
      and evidence.selector(start, from, slot + 1).in_use == sample.gauge
      and sample.reading.time == slot * evidence.station.step
    none => every gauge: Gauge { not evidence.is_usable(gauge, slot) }
  }
}

proof fn preferred_is_sound(evidence: Evidence, start: Selector, from: Int, slot: Int) {
  require from <= slot

  claim if evidence.preferred(start, from, slot) is some(sample) { is_sound(sample, evidence) }

  preferred_is_usable(evidence, start, from, slot)
  blocks.whole_steps(slot, evidence.station.step)
}

// A streak is the number of usable readings in a row, up to the number that makes a gauge steady.
proof fn streak_is_counted(evidence: Evidence, gauge: Gauge, from: Int, until: Int) {
  spec streak = evidence.selector(Selector {}, from, until).streaks[gauge]
  spec settle = evidence.station.settle_readings

  require from <= until <= from + Size.largest()
  decreases until - from

  claim streak <= settle and streak <= until - from
  claim every slot in until - streak..until { evidence.is_usable(gauge, slot) }
  claim streak == settle
    or streak == until - from
    or not evidence.is_usable(gauge, until - streak - 1)

  if until > from { streak_is_counted(evidence, gauge, from, until - 1) }
}
