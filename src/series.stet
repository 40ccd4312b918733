// Turns a block's samples into the heights that a query returns.
import ./blocks { Sample }
import ./offsets { Correction, Offsets }

pub type Point {
  pub readonly height: Int,
  pub readonly sample: Sample,
  pub readonly correction: Correction?,
}
  // A height is a reading plus the offset that's shown with it, or the reading alone.
  claim @height == @sample.reading.height + (@correction?.offset.mm else 0)

pub fn Point.new(sample: Sample, recorded: Offsets) -> Point {
  spec time = sample.reading.time
  claim result.sample == sample
  claim match result.correction {
    some(it) => offsets.applies(it, recorded.all, sample.gauge, time)
    none => every it in recorded.all { not offsets.has_begun(it, sample.gauge, time) }
  }

  correction = recorded.at(sample.gauge, sample.reading.time)
  Point { height: sample.reading.height + (correction?.offset.mm else 0), sample, correction }
}
