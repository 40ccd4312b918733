// Finds the offset or the tolerance that applies at a time.
import ./station { Gauge, Millimeters, gauge_count }
import ./times { Period, Second }

pub type Parameter = offset(Gauge) | tolerance

fn Parameter.position(self) -> Int {
  match self {
    :offset(gauge) => gauge
    :tolerance => gauge_count
  }
}

// A parameter's value from this time until its next revision, and the entry that recorded it.
pub data Revision { entry: Int, parameter: Parameter, from: Second, mm: Millimeters }

fn Revision.key(self) -> (Int, Int, Int) { (@parameter.position(), @from, @entry) }

pub spec fn has_begun(revision: Revision, parameter: Parameter, time: Int) -> Bool {
  revision.parameter == parameter and revision.from <= time
}

// The one that began last applies, and of two that began together, the one recorded last.
pub spec fn applies(revision: Revision, all: [Revision], parameter: Parameter, time: Int) -> Bool {
  all.has(revision) and has_begun(revision, parameter, time) and every other in all {
    if has_begun(other, parameter, time) {
      other.from < revision.from or (other.from == revision.from and other.entry <= revision.entry)
    }
  }
}

pub spec fn applying(all: [Revision], parameter: Parameter, time: Int) -> Revision? {
  claim if result is some(found) { applies(found, all, parameter, time) }
  claim if result is none {
    every other in all { not has_begun(other, parameter, time) }
  }

  last = all.last() else return none
  rest = applying(all[..all.size - 1], parameter, time)
  is_beaten =
    rest is some(it) and (last.from < it.from or (last.from == it.from and last.entry < it.entry))
  if has_begun(last, parameter, time) and not is_beaten { last } else { rest }
}

// No entry makes two revisions, so only one can apply.
pub spec fn are_distinct(all: [Revision]) -> Bool {
  every a in all {
    every b in all {
      if a.entry == b.entry { a == b }
    }
  }
}

// Leaving out revisions that don't apply, or changing their order, makes no difference.
pub proof fn still_applies(all: [Revision], kept: [Revision], parameter: Parameter, time: Int) {
  require are_distinct(all), every it in kept { all.has(it) }
  require if applying(all, parameter, time) is some(it) { kept.has(it) }

  claim applying(kept, parameter, time) == applying(all, parameter, time)
}

pub type Schedule { pub readonly all: List<Revision> }
  claim are_distinct(@all)
  claim every i in 0..@all.size {
    every j in i..@all.size { @all[i].key() <= @all[j].key() }
  }

pub fn Schedule.new(revisions: [Revision]) -> Schedule {
  proved require are_distinct(revisions)
  claim is_permutation(result.all, revisions)
  claim every parameter: Parameter, time: Int {
    applying(result.all, parameter, time) == applying(revisions, parameter, time)
  } by {
    still_applies(revisions, result.all, parameter, time)
  }

  Schedule { all: revisions.sorted_by(revision => revision.key()) }
}

pub fn Schedule.at(self, parameter: Parameter, time: Int) -> Revision? {
  claim result == applying(@all, parameter, time)
  claim if result is some(found) { applies(found, @all, parameter, time) }
  claim if result is none {
    every other in @all { not has_begun(other, parameter, time) }
  }

  position = parameter.position()
  begun = @all.partition_point(it => (it.parameter.position(), Int(it.from)) <= (position, time))
  found = try @all.get(begun - 1)
  if found.parameter == parameter { found } else { none }
}

// Returns the parameter's revisions that apply at some time in the period, latest first.
pub fn Schedule.during(self, parameter: Parameter, period: Period) -> List<Revision> {
  claim every it in result { @all.has(it) and has_begun(it, parameter, period.until - 1) }
  claim every time in period.from..period.until {
    if applying(@all, parameter, time) is some(it) { result.has(it) }
  }

  var found = List<Revision>(), until = period.until
  while until > period.from {
    invariant until <= period.until

    revision = @at(parameter, until - 1) else break
    found.push(revision)
    until = revision.from
  }

  found
}

test "an offset lasts until the gauge's next, in whatever order they were recorded" {
  offsets = Schedule([
    Revision { entry: 1, parameter: :offset(1), from: 200, mm: 20 },
    Revision { entry: 2, parameter: :offset(1), from: 100, mm: 10 },
    Revision { entry: 3, parameter: :offset(0), from: 150, mm: 99 },
    Revision { entry: 4, parameter: :offset(1), from: 200, mm: 21 },
    Revision { entry: 5, parameter: :tolerance, from: 150, mm: 30 },
  ])

  expect [99, 100, 199, 200].map(time => offsets.at(:offset(1), time)?.mm) == [none, 10, 10, 21]
  expect offsets.at(:offset(2), 200) is none
}
