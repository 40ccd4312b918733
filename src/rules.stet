// What the series has to be, said a step at a time, with no blocks or recipes. None of this runs:
// claims compare the code with it. A slot is a number of steps from the start of 1970.
import ./blocks { Candidate, Sample, Source }
import ./comparison { Dispute, Height }
import ./journal { Note, Preference }
import ./quality
import ./readings
import ./schedule { Revision }
import ./selection { Selector }
import ./station { Gauge, Millimeters, Station, Step }
import ./times

part proofs/rules

// Where sources or preferences overlap, the later in the list wins.
pub spec data Evidence {
  station: Station,
  sources: List<Frozen<Source>>,
  notes: List<Note>,
  revisions: List<Revision> = [],
  preferences: List<Preference> = [],
}

pub spec fn are_on_steps(sources: [Frozen<Source>], step: Step) -> Bool {
  every source in sources { readings.are_in_order(source.readings, step) }
}

pub spec fn first_slot(day: Int, step: Step) -> Int {
  claim result * step == day * times.day_seconds

  day * (times.day_seconds / step)
}

// Returns the copy that counts, which is the last in the last source that has one.
pub spec fn copy_at(sources: [Frozen<Source>], gauge: Gauge, time: Int) -> Sample? {
  claim if result is some(sample) {
    sample.gauge == gauge and sample.reading.time == time and blocks.was_delivered(sample, sources)
  }

  last = sources.last() else return none
  if last.gauge == gauge and last_at(last.readings, time) is some(reading) {
    return Sample { delivery: last.delivery, gauge, reading }
  }

  copy_at(sources[..sources.size - 1], gauge, time)
}

pub spec fn last_at(found: [readings.Reading], time: Int) -> readings.Reading? {
  claim if result is some(reading) { reading.time == time and found.has(reading) }
  claim if result is none {
    every reading in found { reading.time != time }
  }

  last = found.last() else return none
  if last.time == time { last } else { last_at(found[..found.size - 1], time) }
}

pub spec fn Evidence.heights(self, gauge: Gauge, from: Int, until: Int) -> List<Millimeters?> {
  range_list(from, until)
    .map(slot => copy_at(@sources, gauge, slot * @station.step)?.reading.height)
}

// Looking further than the margin would give the same verdict, by quality.margin_is_enough.
pub spec fn Evidence.candidate(self, gauge: Gauge, slot: Int) -> Candidate? {
  sample = copy_at(@sources, gauge, slot * @station.step) else return none
  margin = quality.margin(@station)
  around = @heights(gauge, slot - margin, slot + margin + 1)
  Candidate {
    sample,
    quality: quality.verdict(around, margin, @station),
    is_marked: blocks.is_marked_bad(sample, @notes),
  }
}

// Returns the reading that takes part in the comparison.
pub spec fn Evidence.eligible(self, gauge: Gauge, slot: Int) -> Sample? {
  opaque

  claim if result is some(it) {
    it.gauge == gauge and it.reading.time == slot * @station.step
  }

  found = @candidate(gauge, slot) else return none
  if found.quality is :good and not found.is_marked { found.sample } else { none }
}

pub spec fn corrected(sample: Sample?, revisions: [Revision]) -> Height? {
  found = sample else return none
  offset = schedule.applying(revisions, :offset(found.gauge), found.reading.time)
  found.reading.height + (offset?.mm else 0)
}

// Before the first tolerance begins, nothing is compared.
pub spec fn dispute_among(eligible: [Sample?; 3], revisions: [Revision]) -> Dispute? {
  [a, b, c] = eligible
  time = (a else b else c)?.reading.time else return none
  tolerance = schedule.applying(revisions, :tolerance, time) else return none
  heights = [corrected(a, revisions), corrected(b, revisions), corrected(c, revisions)]
  comparison.verdict(time, heights, tolerance.mm)
}

pub spec fn Evidence.dispute(self, slot: Int) -> Dispute? {
  opaque

  dispute_among([@eligible(0, slot), @eligible(1, slot), @eligible(2, slot)], @revisions)
}

pub spec fn Evidence.disputes(self, from: Int, until: Int) -> List<Dispute> {
  decreases until - from
  claim result.size <= max(until - from, 0)

  if until <= from { return [] }
  earlier = @disputes(from, until - 1)
  if @dispute(until - 1) is some(dispute) { earlier + [dispute] } else { earlier }
}

pub spec fn Evidence.usable(self, gauge: Gauge, slot: Int) -> Sample? {
  opaque

  if @dispute(slot)?.outvoted == gauge { none } else { @eligible(gauge, slot) }
}

pub spec fn Evidence.is_usable(self, gauge: Gauge, slot: Int) -> Bool {
  @usable(gauge, slot) is not none
}

// Returns the gauge of the last preference that covers the time, or else the station's first.
pub spec fn best_at(preferences: [Preference], time: Int) -> Gauge {
  last = preferences.last() else return 0
  if last.period.from <= time < last.period.until { return last.gauge }
  best_at(preferences[..preferences.size - 1], time)
}

pub spec fn Evidence.best(self, slot: Int) -> Gauge { best_at(@preferences, slot * @station.step) }

// Returns the selector after the slots in from..until.
pub spec fn Evidence.selector(self, start: Selector, from: Int, until: Int) -> Selector {
  decreases until - from

  if until <= from { return start }
  slot = until - 1
  usable = [@is_usable(0, slot), @is_usable(1, slot), @is_usable(2, slot)]
  @selector(start, from, slot).after_step(usable, @best(slot), @station.settle_readings)
}

pub spec fn Evidence.chosen(self, start: Selector, from: Int, slot: Int) -> Sample? {
  gauge = @selector(start, from, slot + 1).in_use else return none
  @usable(gauge, slot)
}

pub spec fn Evidence.series(self, start: Selector, from: Int, until: Int) -> List<Sample> {
  decreases until - from
  claim result.size <= max(until - from, 0)

  if until <= from { return [] }
  earlier = @series(start, from, until - 1)
  if @chosen(start, from, until - 1) is some(sample) { earlier + [sample] } else { earlier }
}

// The rest is the harm that must never happen, in case the rules above have a slip of their own.

// No height is from outside the period, and no time has two.
pub proof fn heights_are_in_order(evidence: Evidence, start: Selector, from: Int, until: Int) {
  spec series = evidence.series(start, from, until)
  spec step = evidence.station.step

  decreases until - from

  claim every sample in series { from * step <= sample.reading.time < until * step }
  claim every i in 0..series.size {
    every j in i + 1..series.size { series[i].reading.time < series[j].reading.time }
  }

  if until > from { heights_are_in_order(evidence, start, from, until - 1) }
}

// No height is made up, superseded, marked bad, stuck or a spike.
pub proof fn heights_are_sound(evidence: Evidence, start: Selector, from: Int, until: Int) {
  decreases until - from
  claim every sample in evidence.series(start, from, until) { is_sound(sample, evidence) }

  if until > from { heights_are_sound(evidence, start, from, until - 1) }
}

pub spec fn is_sound(sample: Sample, evidence: Evidence) -> Bool {
  station = evidence.station
  slot = sample.reading.time / station.step
  margin = quality.margin(station)
  around = evidence.heights(sample.gauge, slot - margin, slot + margin + 1)
  blocks.was_delivered(sample, evidence.sources)
    and copy_at(evidence.sources, sample.gauge, sample.reading.time) == sample
    and not blocks.is_marked_bad(sample, evidence.notes)
    and quality.run_length(around, margin) < station.stuck_readings
    and not quality.stands_out(around, margin, station.spike_mm)
}

// No height is from a gauge that the other two outvoted.
pub proof fn outvoted_is_never_chosen(evidence: Evidence, start: Selector, from: Int, until: Int) {
  decreases until - from
  claim every sample in evidence.series(start, from, until) { not lost_the_vote(sample, evidence) }

  if until > from { outvoted_is_never_chosen(evidence, start, from, until - 1) }
}

pub spec fn lost_the_vote(sample: Sample, evidence: Evidence) -> Bool {
  slot = sample.reading.time / evidence.station.step
  heights = [
    corrected(evidence.eligible(0, slot), evidence.revisions),
    corrected(evidence.eligible(1, slot), evidence.revisions),
    corrected(evidence.eligible(2, slot), evidence.revisions),
  ]
  schedule.applying(evidence.revisions, :tolerance, sample.reading.time) is some(tolerance)
    and comparison.is_outvoted(heights, sample.gauge, tolerance.mm)
}

// Nobody is outvoted unless each gauge has a reading for that time that isn't superseded, marked
// bad, stuck or a spike. It's those readings that were compared.
pub proof fn only_sound_readings_vote(evidence: Evidence, slot: Int, gauge: Gauge) {
  require evidence.dispute(slot)?.outvoted is not none

  claim evidence.eligible(gauge, slot) is some(voter)
    and voter.gauge == gauge
    and voter.reading.time == slot * evidence.station.step
    and is_sound(voter, evidence)
}

// Until a tolerance begins, there's no dispute, and no offset makes a reading unusable.
pub proof fn nothing_is_compared_early(evidence: Evidence, slot: Int, gauge: Gauge) {
  require every it in evidence.revisions {
    if it.parameter is :tolerance { slot * evidence.station.step < it.from }
  }

  claim evidence.dispute(slot) is none
  claim evidence.usable(gauge, slot) == evidence.eligible(gauge, slot)
}

// The same times have a height, whatever the tolerances and offsets.
pub proof fn comparing_keeps_the_gaps(evidence: Evidence, start: Selector, from: Int, until: Int) {
  spec uncompared = Evidence { ..evidence, revisions: [] }

  decreases until - from

  claim evidence.series(start, from, until).map(it => it.reading.time)
    == uncompared.series(start, from, until).map(it => it.reading.time)

  if until <= from { return }
  comparing_keeps_the_gaps(evidence, start, from, until - 1)
  prove every gauge: Gauge {
    evidence.eligible(gauge, until - 1) == uncompared.eligible(gauge, until - 1)
  }

  gap_is_exact(evidence, start, from, until - 1)
  gap_is_exact(uncompared, start, from, until - 1)
}

// A time is a gap only if no gauge is eligible then.
pub proof fn no_needless_gap(
  evidence: Evidence,
  start: Selector,
  from: Int,
  until: Int,
  slot: Int,
  gauge: Gauge,
) {
  require from <= slot < until, evidence.eligible(gauge, slot) is not none
  decreases until - from

  claim any sample in evidence.series(start, from, until) {
    sample.reading.time == slot * evidence.station.step
  }

  gap_is_exact(evidence, start, from, slot)
  if slot < until - 1 {
    no_needless_gap(evidence, start, from, until - 1, slot, gauge)
  }
}

// The gauge has been usable at this slot and just before it, for long enough to be steady.
pub spec fn Evidence.is_steady(self, gauge: Gauge, from: Int, slot: Int) -> Bool {
  first = slot + 1 - @station.settle_readings
  from <= first and every it in first..slot + 1 { @is_usable(gauge, it) }
}

// The series never leaves a gauge that still works, except for a better one that's steady.
pub proof fn no_flicker(evidence: Evidence, from: Int, slot: Int, earlier: Sample, later: Sample) {
  require from < slot < from + Size.largest()
  require evidence.chosen(Selector {}, from, slot - 1) == earlier
  require evidence.chosen(Selector {}, from, slot) == later
  require later.gauge != earlier.gauge, evidence.is_usable(earlier.gauge, slot)

  claim selection.outranks(later.gauge, earlier.gauge, evidence.best(slot))
    and evidence.is_steady(later.gauge, from, slot)

  streak_is_counted(evidence, later.gauge, from, slot + 1)
}

// A steady gauge is never passed over for a worse one.
pub proof fn best_is_favored(evidence: Evidence, from: Int, slot: Int, gauge: Gauge) {
  require slot < from + Size.largest(), evidence.is_steady(gauge, from, slot)

  claim evidence.chosen(Selector {}, from, slot) is some(sample)
    and not selection.outranks(gauge, sample.gauge, evidence.best(slot))

  streak_is_counted(evidence, gauge, from, slot + 1)
}

// A preferred gauge that's steady gives the height, unless a later preference covers that time.
pub proof fn preference_is_followed(evidence: Evidence, at: Int, from: Int, slot: Int) {
  spec time = slot * evidence.station.step

  require 0 <= at < evidence.preferences.size, slot < from + Size.largest()
  require every other, it in evidence.preferences {
    if other >= at { (it.period.from <= time < it.period.until) == (other == at) }
  }

  require evidence.is_steady(evidence.preferences[at].gauge, from, slot)

  claim evidence.chosen(Selector {}, from, slot)?.gauge == evidence.preferences[at].gauge

  later_ones_miss(evidence.preferences, at + 1, time)
  best_is_favored(evidence, from, slot, evidence.preferences[at].gauge)
}

// Before a preference begins, the series is what it would be without it.
pub proof fn preference_spares_the_past(evidence: Evidence, at: Int, from: Int, until: Int) {
  require 0 <= at < evidence.preferences.size
  require (until - 1) * evidence.station.step < evidence.preferences[at].period.from

  spec others = evidence.preferences[..at] + evidence.preferences[at + 1..]
  spec without = Evidence { ..evidence, preferences: others }

  decreases until - from

  claim evidence.series(Selector {}, from, until) == without.series(Selector {}, from, until)
  claim evidence.selector(Selector {}, from, until) == without.selector(Selector {}, from, until)

  if until <= from { return }
  preference_spares_the_past(evidence, at, from, until - 1)
  judged_alike(evidence, others, until - 1)
  one_misses(evidence.preferences, at, (until - 1) * evidence.station.step)
}

// The same times have a height, and the disputes are the same, whatever the preferences.
pub proof fn preferring_keeps_gaps_and_disputes(
  evidence: Evidence,
  start: Selector,
  from: Int,
  until: Int,
) {
  spec usual = Evidence { ..evidence, preferences: [] }

  decreases until - from

  claim evidence.series(start, from, until).map(it => it.reading.time)
    == usual.series(start, from, until).map(it => it.reading.time)
  claim evidence.disputes(from, until) == usual.disputes(from, until)

  if until <= from { return }
  preferring_keeps_gaps_and_disputes(evidence, start, from, until - 1)
  judged_alike(evidence, [], until - 1)
  gap_is_exact(evidence, start, from, until - 1)
  gap_is_exact(usual, start, from, until - 1)
}
