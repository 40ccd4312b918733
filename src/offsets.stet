// Finds the offset that applies to a reading.
import ./station { Gauge, Millimeters }
import ./times { Second }

// The gauge's whole correction, from this time until its next offset.
pub data Offset { gauge: Gauge, from: Second, mm: Millimeters }

// An offset, with the number of the journal entry that recorded it.
pub data Correction { entry: Int, offset: Offset }

fn Correction.key(self) -> (Int, Int, Int) { (@offset.gauge, @offset.from, @entry) }

pub spec fn has_begun(correction: Correction, gauge: Int, time: Int) -> Bool {
  correction.offset.gauge == gauge and correction.offset.from <= time
}

// The one that began last applies, and of two that began together, the one recorded last.
pub spec fn applies(correction: Correction, all: [Correction], gauge: Int, time: Int) -> Bool {
  all.has(correction) and has_begun(correction, gauge, time) and every other in all {
    if has_begun(other, gauge, time) {
      other.offset.from < correction.offset.from
        or (other.offset.from == correction.offset.from and other.entry <= correction.entry)
    }
  }
}

pub type Offsets { pub readonly all: List<Correction> }
  claim every i in 0..@all.size {
    every j in i..@all.size { @all[i].key() <= @all[j].key() }
  }

pub fn Offsets.new(corrections: [Correction]) -> Offsets {
  claim is_permutation(result.all, corrections)

  Offsets { all: corrections.sorted_by(correction => correction.key()) }
}

pub fn Offsets.at(self, gauge: Gauge, time: Second) -> Correction? {
  claim if result is some(found) { applies(found, @all, gauge, time) }
  claim if result is none {
    every other in @all { not has_begun(other, gauge, time) }
  }

  begun = @all.partition_point(it => (it.offset.gauge, it.offset.from) <= (gauge, time))
  found = try @all.get(begun - 1)
  if found.offset.gauge == gauge { found } else { none }
}

test "an offset lasts until the gauge's next, in whatever order they were recorded" {
  offsets = Offsets([
    Correction { entry: 1, offset: Offset { gauge: 1, from: 200, mm: 20 } },
    Correction { entry: 2, offset: Offset { gauge: 1, from: 100, mm: 10 } },
    Correction { entry: 3, offset: Offset { gauge: 0, from: 150, mm: 99 } },
    Correction { entry: 4, offset: Offset { gauge: 1, from: 200, mm: 21 } },
  ])

  expect [99, 100, 199, 200].map(time => offsets.at(1, time)?.offset.mm) == [none, 10, 10, 21]
  expect offsets.at(2, 200) is none
}
