// Turns a block's samples into the heights that a query returns, and sums them up by gauge.
import ./blocks { Sample }
import ./schedule { Revision, Schedule }
import ./station { Gauge, Step }
import ./times { Second }

pub type Point {
  pub readonly height: Int,
  pub readonly sample: Sample,
  pub readonly correction: Revision?,
}
  // A height is a reading plus the offset that's shown with it, or the reading alone.
  claim @height == @sample.reading.height + (@correction?.mm else 0)

pub fn Point.new(sample: Sample, recorded: Schedule) -> Point {
  spec time = sample.reading.time
  claim result.sample == sample
  claim match result.correction {
    some(it) => schedule.applies(it, recorded.all, :offset(sample.gauge), time)
    none => every it in recorded.all { not schedule.has_begun(it, :offset(sample.gauge), time) }
  }

  correction = recorded.at(:offset(sample.gauge), sample.reading.time)
  Point { height: sample.reading.height + (correction?.mm else 0), sample, correction }
}

// Steps in a row that one gauge supplied, or that are a gap.
pub data Stretch { first: Second, last: Second, gauge: Gauge? }

// Adds a sample that's later than all of the stretches so far.
pub fn extend_stretches(edit stretches: List<Stretch>, sample: Sample, step: Step) {
  time = sample.reading.time
  if edit stretches.last() is some(latest) {
    next = latest.last + step
    if next == time and latest.gauge == sample.gauge {
      latest.last = time
      return
    }

    if next < time {
      stretches.push(Stretch { first: next, last: time - step, gauge: none })
    }
  }

  stretches.push(Stretch { first: time, last: time, gauge: sample.gauge })
}
