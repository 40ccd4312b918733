// Builds one day of the series from the readings around it.
//
// A block holds heights as they were sent, and offsets are added as it's read. So an offset, which
// may reach years ahead, matters here only where there's a tolerance to compare the gauges by.
import ./comparison { Dispute, Height }
import ./journal { Delivery, Note, Preference }
import ./quality { Quality }
import ./readings { Reading }
import ./rules { Evidence }
import ./schedule { Revision, Schedule }
import ./selection { Selector }
import ./series { Point }
import ./station { Gauge, Station, Step, gauge_count, ranks, usual_best }
import ./times { Day, Period }

part proofs/blocks

// A delivery's readings, in order of time.
pub data Source { delivery: Int, gauge: Gauge, readings: List<Reading> }

// A reading, and where it came from.
pub data Sample { delivery: Int, gauge: Gauge, reading: Reading }

pub data Candidate { sample: Sample, quality: Quality, is_marked: Bool }

pub data Block { samples: List<Sample>, disputes: List<Dispute>, end: Selector }

pub fn read_source(number: Int, delivery: Delivery, file: [u8], step: Step) -> Frozen<Source> {
  claim readings.are_in_order(result.readings, step)
  claim result.delivery == number and result.gauge == delivery.gauge
  claim readings.known(file, step, delivery.dialect()) == result.readings

  parsed = readings.parse(file, step, delivery.dialect())
  Frozen.of(Source { delivery: number, gauge: delivery.gauge, readings: parsed.readings })
}

pub spec fn was_delivered(sample: Sample, sources: [Frozen<Source>]) -> Bool {
  any source in sources {
    source.delivery == sample.delivery
      and source.gauge == sample.gauge
      and source.readings.has(sample.reading)
  }
}

pub spec fn is_marked_bad(sample: Sample, notes: [Note]) -> Bool {
  any note in notes {
    note.gauge == sample.gauge and note.period.from <= sample.reading.time < note.period.until
  }
}

// Returns the period whose readings can affect the quality of those in this one.
pub fn with_margin(period: Period, station: Station) -> Period {
  margin = quality.margin(station) * station.step
  Period { from: period.from - margin, until: period.until + margin }
}

// Where sources or preferences overlap, the later in the list wins. `start` is where the day before
// left off.
pub fn build(
  station: Station,
  day: Day,
  start: Selector,
  sources: [Frozen<Source>],
  notes: [Note],
  revisions: [Revision],
  preferences: [Preference],
) -> Block {
  spec evidence = Evidence { station, sources, notes, revisions, preferences }
  spec from = rules.first_slot(day, station.step)
  spec until = rules.first_slot(day + 1, station.step)
  proved require rules.are_on_steps(sources, station.step), schedule.are_distinct(revisions)
  claim result.samples == evidence.series(start, from, until)
  claim result.disputes == evidence.disputes(from, until)
  claim result.end == evidence.selector(start, from, until)
  claim every sample in result.samples { was_delivered(sample, sources) }
  claim every sample in result.samples { not is_marked_bad(sample, notes) }

  period = times.whole_day(day)
  proof whole_steps(from, station.step)
  proof whole_steps(until, station.step)
  tracks = ranks.map(gauge => candidates(station, period, gauge, sources, notes))
  recorded = Schedule(revisions)
  var selector = copy start, samples = List<Sample>(), disputes = List<Dispute>()
  prove every track in tracks { track.size == until - from }
  prove every gauge in 0..3 {
    every at, place in tracks[gauge] { place == evidence.candidate(gauge, from + at) }
  }

  for at in 0..tracks[0].size {
    invariant selector == evidence.selector(start, from, from + at)
    invariant samples == evidence.series(start, from, from + at)
    invariant disputes == evidence.disputes(from, from + at)
    invariant every sample in samples {
      was_delivered(sample, sources) and not is_marked_bad(sample, notes)
    }

    var usable = [
      eligible_sample(tracks[0][at]),
      eligible_sample(tracks[1][at]),
      eligible_sample(tracks[2][at]),
    ]
    prove every gauge in 0..3 { usable[gauge] == evidence.eligible(gauge, from + at) }
    prove rules.dispute_among(usable, recorded.all) == evidence.dispute(from + at)
    if find_dispute(usable, recorded) is some(dispute) {
      if dispute.outvoted is some(loser) { usable[loser] = none }
      disputes.push(dispute)
    }

    prove every gauge in 0..3 { usable[gauge] == evidence.usable(gauge, from + at) }
    is_usable = [usable[0] is not none, usable[1] is not none, usable[2] is not none]
    best = best_at(preferences, period.from + at * station.step)
    gauge = selector.choose(is_usable, best, station.settle_readings) else continue
    samples.push(usable[gauge] else panic("a chosen gauge has a usable reading"))
  }

  Block { samples, disputes, end: selector }
}

fn best_at(preferences: [Preference], time: Int) -> Gauge {
  claim result == rules.best_at(preferences, time)

  preferences.last_where(it => it.period.has(time))?.gauge else usual_best
}

fn eligible_sample(candidate: Candidate?) -> Sample? {
  found = try candidate
  if found.quality is :good and not found.is_marked { found.sample } else { none }
}

fn find_dispute(eligible: [Sample?; gauge_count], recorded: Schedule) -> Dispute? {
  claim result == rules.dispute_among(eligible, recorded.all)

  [a, b, c] = eligible
  time = (try (a else b else c)).reading.time
  tolerance = try recorded.at(:tolerance, time)
  heights = [corrected(a, recorded), corrected(b, recorded), corrected(c, recorded)]
  comparison.compare(time, heights, tolerance.mm)
}

fn corrected(sample: Sample?, recorded: Schedule) -> Height? {
  claim result == rules.corrected(sample, recorded.all)

  Point(try sample, recorded).height
}

// Returns what the gauge has to offer at each step of the period, which begins and ends on a step.
pub fn candidates(
  station: Station,
  period: Period,
  gauge: Gauge,
  sources: [Frozen<Source>],
  notes: [Note],
) -> List<Candidate?> {
  spec evidence = Evidence { station, sources, notes }
  spec from = period.from / station.step
  spec until = period.until / station.step
  proved require rules.are_on_steps(sources, station.step), is_on_steps(period, station.step)
  claim result.size == until - from
  claim every at, place in result { place == evidence.candidate(gauge, from + at) }
  claim every place in result {
    if place is some(it) {
      was_delivered(it.sample, sources) and it.is_marked == is_marked_bad(it.sample, notes)
    }
  }

  margin = quality.margin(station)
  samples = lay_out(with_margin(period, station), station.step, gauge, sources)
  heights = samples.map(sample => sample?.reading.height)
  prove heights == evidence.heights(gauge, from - margin, until + margin)
  qualities = quality.assess(heights, station)
  var found = List<Candidate?>()
  for at in margin..samples.size - margin {
    proof judged_in_window(evidence, gauge, from - margin, until + margin, at)
    found.push(samples[at].map(sample => {
      is_marked = notes.any(note => note.gauge == gauge and note.period.has(sample.reading.time))
      Candidate { sample, quality: qualities[at], is_marked }
    }))
  }

  found
}

pub spec fn is_on_steps(period: Period, step: Step) -> Bool {
  period.from <= period.until and period.from % step == 0 and period.until % step == 0
}

// Merges a gauge's overlapping deliveries into one place for each step.
fn lay_out(period: Period, step: Step, gauge: Gauge, sources: [Frozen<Source>]) -> List<Sample?> {
  spec from = period.from / step
  proved require rules.are_on_steps(sources, step), is_on_steps(period, step)
  claim result.size == period.until / step - from
  claim every at, place in result { place == rules.copy_at(sources, gauge, (from + at) * step) }

  var samples = List<Sample?>.filled((period.until - period.from) / step, none)
  for done, source in sources {
    invariant every at, place in samples {
      place == rules.copy_at(sources[..done], gauge, (from + at) * step)
    }

    if source.gauge == gauge { overlay(edit samples, period, step, source) }
  }

  samples
}

fn overlay(edit samples: List<Sample?>, period: Period, step: Step, source: Source) {
  spec from = period.from / step
  proved require readings.are_in_order(source.readings, step), is_on_steps(period, step)
  proved require samples.size == period.until / step - from
  claim samples.size == (old samples).size
  claim every at, place in samples {
    place
      == if rules.last_at(source.readings, (from + at) * step) is some(reading) {
        Sample { delivery: source.delivery, gauge: source.gauge, reading }
      } else {
        (old samples)[at]
      }
  }

  inside = source.readings_in(period)
  for done, reading in inside {
    invariant every at, place in samples {
      place
        == if rules.last_at(inside[..done], (from + at) * step) is some(it) {
          Sample { delivery: source.delivery, gauge: source.gauge, reading: it }
        } else {
          (old samples)[at]
        }
    }

    samples[(reading.time - period.from) / step] = Sample {
      delivery: source.delivery,
      gauge: source.gauge,
      reading,
    }
  }

  prove every at in 0..samples.size {
    rules.last_at(inside, (from + at) * step) == rules.last_at(source.readings, (from + at) * step)
  } by {
    last_at_in_period(source.readings, period, (from + at) * step)
  }
}

pub fn Source.readings_in(self, period: Period) -> [Reading] {
  proved require every i in 0..@readings.size {
    every j in i..@readings.size { @readings[i].time <= @readings[j].time }
  }

  claim result == @readings.filter(it => period.from <= it.time < period.until)

  first = @readings.partition_point(reading => reading.time < period.from)
  rest = @readings[first..]
  count = rest.partition_point(reading => reading.time < period.until)
  proof filter_is_slice(@readings, period, first, first + count)
  rest[..count]
}
