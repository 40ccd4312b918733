part of blocks

proof fn whole_steps(slot: Int, step: Step) {
  claim (slot * step) % step == 0 and (slot * step) / step == slot
}

proof fn last_at_in_period(found: [Reading], period: Period, time: Int) {
  require period.from <= time < period.until

  claim rules.last_at(found.filter(it => period.from <= it.time < period.until), time)
    == rules.last_at(found, time)

  if found.size > 0 { last_at_in_period(found[..found.size - 1], period, time) }
}

proof fn filter_is_slice(found: [Reading], period: Period, first: Int, end: Int) {
  require 0 <= first <= end <= found.size
  require every at, it in found {
    (period.from <= it.time < period.until) == (first <= at < end)
  }

  claim found.filter(it => period.from <= it.time < period.until) == found[first..end]

  last = found.size - 1
  if last >= 0 {
    filter_is_slice(found[..last], period, min(first, last), min(end, last))
  }
}

// A block judges each reading among a whole day's, and the rules among those within its margin.
proof fn judged_in_window(evidence: Evidence, gauge: Gauge, from: Int, until: Int, at: Int) {
  spec margin = quality.margin(evidence.station)

  require margin <= at < until - from - margin

  claim quality.verdict(evidence.heights(gauge, from, until), at, evidence.station)
    == quality.verdict(
      evidence.heights(gauge, from + at - margin, from + at + margin + 1),
      margin,
      evidence.station,
    )

  heights = evidence.heights(gauge, from, until)
  quality.margin_is_enough(heights, at, at - margin, at + margin + 1, evidence.station)
}
