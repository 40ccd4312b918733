part of blocks

pub proof fn whole_steps(slot: Int, step: Step) {
  claim (slot * step) % step == 0 and (slot * step) / step == slot
}

proof fn steps_between(from: Int, until: Int, step: Step) {
  require from % step == 0, until % step == 0

  claim (until - from) / step == until / step - from / step

  whole_steps(until / step - from / step, step)
}

proof fn place_of(from: Int, time: Int, step: Step, at: Int) {
  require from % step == 0, time % step == 0

  claim (at == (time - from) / step) == (time == (from / step + at) * step)

  steps_between(from, time, step)
  whole_steps(from / step + at, step)
}

proof fn slot_is_inside(period: Period, step: Step, slot: Int) {
  require is_on_steps(period, step), period.from / step <= slot < period.until / step

  claim period.from <= slot * step < period.until
}

proof fn last_at_in_period(found: [Reading], period: Period, time: Int) {
  require period.from <= time < period.until

  claim rules.last_at(found.filter(it => period.from <= it.time < period.until), time)
    == rules.last_at(found, time)

  if found.size > 0 { last_at_in_period(found[..found.size - 1], period, time) }
}

proof fn filter_is_slice(found: [Reading], period: Period, first: Int, end: Int) {
  require 0 <= first <= end <= found.size
  require every at, it in found {
    (period.from <= it.time < period.until) == (first <= at < end)
  }

  claim found.filter(it => period.from <= it.time < period.until) == found[first..end]

  last = found.size - 1
  if last >= 0 {
    filter_is_slice(found[..last], period, min(first, last), min(end, last))
  }
}

// A block judges each reading among a whole day's, and the rules among those within its margin.
proof fn judged_in_window(evidence: Evidence, gauge: Gauge, from: Int, until: Int, at: Int) {
  spec margin = quality.margin(evidence.station)

  require margin <= at < until - from - margin

  claim quality.verdict(evidence.heights(gauge, from, until), at, evidence.station)
    == quality.verdict(
      evidence.heights(gauge, from + at - margin, from + at + margin + 1),
      margin,
      evidence.station,
    )

  heights = evidence.heights(gauge, from, until)
  prove heights[at - margin..at + margin + 1]
    == evidence.heights(gauge, from + at - margin, from + at + margin + 1)
  quality.margin_is_enough(heights, at, at - margin, at + margin + 1, evidence.station)
}
