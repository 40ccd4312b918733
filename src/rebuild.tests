import ./journal { Delivery, Entry, Note, Offset, Preference, Tolerance }
import ./readings { Reading }
import ./station { Gauge }
import ./times { Period }

const hour = 3600

const hourly = Station {
  names: ["a", "b", "c"],
  step: hour,
  stuck_readings: 2,
  spike_mm: 100,
  settle_readings: 3,
}

// A store in memory. Its methods return the days that they rebuilt.
type Bench { journal: Journal = Journal(), files: Map<Int, Text> = Map(), index: List<Built> = [] }

fn Bench.deliver(edit self, gauge: Gauge, hours: [Int]) -> List<Day> {
  found = hours.map(at => Reading { time: at * hour, height: at, line: 1 })
  digest = [u8(@journal.entries.size); 32]
  delivery = Delivery { gauge, medium: :radio, name: "", digest, spans: readings.spans(found) }
  number = @journal.record(:delivery(delivery)).number
  @files[number] = found.map(it => "{times.format(it.time)},{it.height}\n").join("")
  @refresh()
}

fn Bench.mark(edit self, gauge: Gauge, at: Int) -> List<Day> {
  period = Period { from: at * hour, until: (at + 1) * hour }
  @record(:note(Note { gauge, period, reason: "" }))
}

fn Bench.prefer(edit self, gauge: Gauge, from: Int, until: Int) -> List<Day> {
  period = Period { from: from * hour, until: until * hour }
  @record(:preference(Preference { gauge, period, reason: "" }))
}

fn Bench.record(edit self, entry: Entry) -> List<Day> {
  _ = @journal.record(entry)
  @refresh()
}

fn Bench.refresh(edit self) -> List<Day> {
  var rebuilt = List<Day>()
  @index = refresh(
    hourly,
    @journal,
    @index,
    number => copy @files[number].bytes,
    (day, _, _) => rebuilt.push(day),
  )

  rebuilt
}

fn five_days() -> List<Int> { List.filled_by(5 * 24, at => at) }

test "a change in the middle of a day rebuilds only that day" {
  var bench = Bench {}
  expect bench.deliver(0, five_days()) == [0, 1, 2, 3, 4]
  expect bench.refresh() == []
  expect bench.deliver(1, [36, 37]) == [1]
  expect bench.mark(0, 60) == [2]
}

test "a change just before midnight carries into the next day, and stops there" {
  var bench = Bench {}
  _ = bench.deliver(0, five_days())
  _ = bench.deliver(1, five_days())
  expect bench.mark(0, 47) == [1, 2]
}

test "a change carries on for as long as it decides the gauge in use" {
  var bench = Bench {}
  never_steady = five_days().filter(at => at % 3 != 2)
  _ = bench.deliver(0, never_steady)
  _ = bench.deliver(1, never_steady)
  expect bench.mark(0, 30) == [1, 2, 3, 4]
}

test "an offset or a tolerance rebuilds no day before it begins, and an offset alone none" {
  var bench = Bench {}
  _ = bench.deliver(0, five_days())
  expect bench.record(:offset(Offset { gauge: 0, from: 0, mm: 5 })) == []
  expect bench.record(:tolerance(Tolerance { from: 48 * hour, mm: 20 })) == [2, 3, 4]
  expect bench.record(:offset(Offset { gauge: 0, from: 96 * hour, mm: 6 })) == [4]
  expect bench.record(:withdrawal(2)) == [2, 3]
  expect bench.record(:withdrawal(3)) == [2, 3, 4]
  expect bench.record(:withdrawal(4)) == []
}

test "a preference rebuilds no day before it begins, and nor does withdrawing it" {
  var bench = Bench {}
  _ = bench.deliver(0, five_days())
  _ = bench.deliver(2, five_days())
  before = bench.index
  expect bench.prefer(2, 24, 72) == [1, 2, 3]  // Day 2 ends with another gauge in use.
  expect bench.prefer(0, 50, 60) == [2]
  expect bench.prefer(2, 24, 72) == []
  expect bench.record(:withdrawal(3)) == [1, 2, 3]
  expect bench.record(:withdrawal(4)) == [2]
  expect bench.index == before
}
