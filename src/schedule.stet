// Finds the offset or the tolerance that applies at a time.
import ./station { Gauge, Millimeters, gauge_count }
import ./times { Period, Second }

pub type Parameter = offset(Gauge) | tolerance

fn Parameter.position(self) -> Int {
  match self {
    :offset(gauge) => gauge
    :tolerance => gauge_count
  }
}

// A parameter's value from this time until its next revision, and the entry that recorded it.
pub data Revision { entry: Int, parameter: Parameter, from: Second, mm: Millimeters }

fn Revision.key(self) -> (Int, Int, Int) { (@parameter.position(), @from, @entry) }

pub spec fn has_begun(revision: Revision, parameter: Parameter, time: Int) -> Bool {
  revision.parameter == parameter and revision.from <= time
}

// The one that began last applies, and of two that began together, the one recorded last.
pub spec fn applies(revision: Revision, all: [Revision], parameter: Parameter, time: Int) -> Bool {
  all.has(revision) and has_begun(revision, parameter, time) and every other in all {
    if has_begun(other, parameter, time) {
      other.from < revision.from or (other.from == revision.from and other.entry <= revision.entry)
    }
  }
}

pub spec fn applying(all: [Revision], parameter: Parameter, time: Int) -> Revision? {
  claim if result is some(found) { applies(found, all, parameter, time) }
  claim if result is none {
    every other in all { not has_begun(other, parameter, time) }
  }

  last = all.last() else return none
  rest = applying(all[..all.size - 1], parameter, time)
  is_beaten =
    rest is some(it) and (last.from < it.from or (last.from == it.from and last.entry < it.entry))
  if has_begun(last, parameter, time) and not is_beaten { last } else { rest }
}

pub type Schedule { pub readonly all: List<Revision> }
  claim every i in 0..@all.size {
    every j in i..@all.size { @all[i].key() <= @all[j].key() }
  }

pub fn Schedule.new(revisions: [Revision]) -> Schedule {
  claim is_permutation(result.all, revisions)

  Schedule { all: revisions.sorted_by(revision => revision.key()) }
}

pub fn Schedule.at(self, parameter: Parameter, time: Int) -> Revision? {
  claim if result is some(found) { applies(found, @all, parameter, time) }
  claim if result is none {
    every other in @all { not has_begun(other, parameter, time) }
  }

  position = parameter.position()
  begun = @all.partition_point(it => (it.parameter.position(), Int(it.from)) <= (position, time))
  found = try @all.get(begun - 1)
  if found.parameter == parameter { found } else { none }
}

// Returns the parameter's revisions that apply at some time in the period, latest first.
pub fn Schedule.during(self, parameter: Parameter, period: Period) -> List<Revision> {
  var found = List<Revision>(), until = period.until
  while until > period.from {
    revision = @at(parameter, until - 1) else break
    found.push(revision)
    until = revision.from
  }

  found
}

test "an offset lasts until the gauge's next, in whatever order they were recorded" {
  offsets = Schedule([
    Revision { entry: 1, parameter: :offset(1), from: 200, mm: 20 },
    Revision { entry: 2, parameter: :offset(1), from: 100, mm: 10 },
    Revision { entry: 3, parameter: :offset(0), from: 150, mm: 99 },
    Revision { entry: 4, parameter: :offset(1), from: 200, mm: 21 },
    Revision { entry: 5, parameter: :tolerance, from: 150, mm: 30 },
  ])

  expect [99, 100, 199, 200].map(time => offsets.at(:offset(1), time)?.mm) == [none, 10, 10, 21]
  expect offsets.at(:offset(2), 200) is none
}
