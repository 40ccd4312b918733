// Builds one day of the preferred series from the readings around it.
//
// A block holds heights as they were sent. Offsets are added as it's read, so a new offset, which
// may reach years ahead, rebuilds nothing.
import ./journal { Note }
import ./quality { Quality }
import ./readings { Reading }
import ./selection { Selector }
import ./station { Gauge, Station, Step, ranks }
import ./times { Day, Period }

// A delivery's readings, in order of time.
pub data Source { delivery: Int, gauge: Gauge, readings: List<Reading> }

// A reading, and where it came from.
pub data Sample { delivery: Int, gauge: Gauge, reading: Reading }

pub data Candidate { sample: Sample, quality: Quality, is_marked: Bool }

pub data Block { samples: List<Sample>, end: Selector }

pub spec fn was_delivered(sample: Sample, sources: [Frozen<Source>]) -> Bool {
  any source in sources {
    source.delivery == sample.delivery
      and source.gauge == sample.gauge
      and source.readings.has(sample.reading)
  }
}

pub spec fn is_marked_bad(sample: Sample, notes: [Note]) -> Bool {
  any note in notes {
    note.gauge == sample.gauge and note.period.from <= sample.reading.time < note.period.until
  }
}

// Returns the period whose readings can affect the quality of those in this one.
pub fn with_margin(period: Period, station: Station) -> Period {
  margin = quality.margin(station) * station.step
  Period { from: period.from - margin, until: period.until + margin }
}

// Where sources overlap, the later in the list wins. `start` is where the day before left off.
pub fn build(
  station: Station,
  day: Day,
  start: Selector,
  sources: [Frozen<Source>],
  notes: [Note],
) -> Block {
  claim every sample in result.samples { was_delivered(sample, sources) }
  claim every sample in result.samples { not is_marked_bad(sample, notes) }

  period = times.whole_day(day)
  tracks = ranks.map(gauge => candidates(station, period, gauge, sources, notes))
  var selector = copy start, samples = List<Sample>()
  for at in 0..tracks[0].size {
    usable = [
      usable_sample(tracks[0][at]),
      usable_sample(tracks[1][at]),
      usable_sample(tracks[2][at]),
    ]
    is_usable = [usable[0] is not none, usable[1] is not none, usable[2] is not none]
    gauge = selector.choose(is_usable, station.settle_readings) else continue
    samples.push(usable[gauge] else panic("a chosen gauge has a usable reading"))
  }

  Block { samples, end: selector }
}

fn usable_sample(candidate: Candidate?) -> Sample? {
  found = try candidate
  if found.quality is :good and not found.is_marked { found.sample } else { none }
}

// Returns what the gauge has to offer at each step of the period, which begins and ends on a step.
pub fn candidates(
  station: Station,
  period: Period,
  gauge: Gauge,
  sources: [Frozen<Source>],
  notes: [Note],
) -> List<Candidate?> {
  claim every place in result {
    if place is some(it) {
      was_delivered(it.sample, sources) and it.is_marked == is_marked_bad(it.sample, notes)
    }
  }

  samples = lay_out(with_margin(period, station), station.step, gauge, sources)
  qualities = quality.assess(samples.map(sample => sample?.reading.height), station)
  margin = quality.margin(station)
  var found = List<Candidate?>()
  for at in margin..samples.size - margin {
    found.push(samples[at].map(sample => {
      is_marked = notes.any(note => note.gauge == gauge and note.period.has(sample.reading.time))
      Candidate { sample, quality: qualities[at], is_marked }
    }))
  }

  found
}

// Merges a gauge's overlapping deliveries into one place for each step.
fn lay_out(period: Period, step: Step, gauge: Gauge, sources: [Frozen<Source>]) -> List<Sample?> {
  claim every place in result {
    if place is some(sample) { sample.gauge == gauge and was_delivered(sample, sources) }
  }

  var samples = List<Sample?>.filled((period.until - period.from) / step, none)
  for source in sources {
    if source.gauge != gauge { continue }
    for reading in source.readings_in(period) {
      samples[(reading.time - period.from) / step] = Sample {
        delivery: source.delivery,
        gauge,
        reading,
      }
    }
  }

  samples
}

pub fn Source.readings_in(self, period: Period) -> [Reading] {
  rest = @readings[@readings.partition_point(reading => reading.time < period.from)..]
  rest[..rest.partition_point(reading => reading.time < period.until)]
}
