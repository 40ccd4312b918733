const hour = 3600

const hourly = Station {
  names: ["a", "b", "c"],
  step: hour,
  stuck_readings: 4,
  spike_mm: 100,
  settle_readings: 3,
}

fn source(
  delivery: Int,
  gauge: Gauge,
  first_hour: Int,
  heights: [station.Millimeters],
) -> Frozen<Source> {
  readings = List.filled_by(heights.size, at => {
    Reading { time: (first_hour + at) * hour, height: heights[at], line: at + 1 }
  })

  Frozen.of(Source { delivery, gauge, readings })
}

// Builds day 0, and returns the hour, delivery and height of each sample.
fn chosen(sources: [Frozen<Source>], notes: [Note] = []) -> List<(Int, Int, Int)> {
  build(hourly, 0, Selector {}, sources, notes, [], []).samples
    .map(it => (it.reading.time / hour, it.delivery, Int(it.reading.height)))
}

test "the later source wins where two overlap, and the earlier fills in" {
  expect chosen([source(1, 0, 0, [10, 11, 12]), source(2, 0, 1, [21])])
    == [(0, 1, 10), (1, 2, 21), (2, 1, 12)]
}

test "a spike gives way to the next gauge" {
  expect chosen([source(1, 0, 0, [10, 11, 900, 13, 14, 15]), source(2, 1, 0, [0, 1, 2, 3, 4, 5])])
    == [(0, 1, 10), (1, 1, 11), (2, 2, 2), (3, 2, 3), (4, 2, 4), (5, 1, 15)]
}

test "a marked reading leaves a gap, and a note is about one gauge" {
  period = Period { from: hour, until: 2 * hour }
  sources = [source(1, 0, 0, [10, 11, 12])]
  expect chosen(sources, [Note { gauge: 0, period, reason: "" }]) == [(0, 1, 10), (2, 1, 12)]
  expect chosen(sources, [Note { gauge: 1, period, reason: "" }]).size == 3
}

test "a run that crosses midnight is stuck on both sides" {
  expect chosen([source(1, 0, -3, [5, 5, 5, 5, 6])]) == [(1, 1, 6)]
  expect chosen([source(1, 0, 22, [4, 5, 5, 5, 5])]) == [(22, 1, 4)]
}

test "marking most of a stuck run doesn't free the rest" {
  note = Note { gauge: 0, period: Period { from: 0, until: 3 * hour }, reason: "" }
  expect chosen([source(1, 0, 0, [5, 5, 5, 5])], [note]) == []
}

test "a day begins with the gauge that the last one ended with" {
  sources = [source(1, 0, 23, [1, 2, 3, 4]), source(2, 1, 20, [1, 2, 3, 4, 5, 6, 7])]
  first = build(hourly, 0, Selector {}, sources, [], [], [])
  expect build(hourly, 1, first.end, sources, [], [], []).samples.map(it => it.gauge) == [1, 0, 0]
}

const within_20 = Revision { entry: 4, parameter: :tolerance, from: 0, mm: 20 }

fn gauges(
  a: [station.Millimeters],
  b: [station.Millimeters],
  c: [station.Millimeters],
) -> List<Frozen<Source>> {
  [source(1, 0, 0, a), source(2, 1, 0, b), source(3, 2, 0, c)]
}

// Builds day 0, and returns the name of each sample's gauge.
fn gauges_used(
  sources: [Frozen<Source>],
  revisions: [Revision],
  notes: [Note] = [],
  preferences: [Preference] = [],
) -> Text {
  build(hourly, 0, Selector {}, sources, notes, revisions, preferences).samples
    .map(it => hourly.names[it.gauge])
    .join("")
}

test "an outvoted gauge has to become steady again" {
  sources = gauges([1, 60, 3, 4, 5], [1, 2, 3, 4, 5], [1, 2, 3, 4, 5])
  expect gauges_used(sources, []) == "aaaaa"
  expect gauges_used(sources, [within_20]) == "abbba"
}

test "gauges are compared from when the tolerance begins, each with its offset then" {
  sources = gauges([61, 62, 63, 64], [1, 2, 3, 4], [1, 2, 3, 4])
  expect gauges_used(sources, [Revision { ..within_20, from: hour + 1 }]) == "aabb"
  offset = Revision { entry: 5, parameter: :offset(0), from: hour, mm: -40 }
  expect gauges_used(sources, [within_20, offset]) == "bbba"
}

test "a reading that's superseded, marked bad, stuck or a spike has no vote" {
  a: List<station.Millimeters> = [61, 62, 63, 64]
  b: List<station.Millimeters> = [1, 2, 3, 4]
  note = Note { gauge: 2, period: times.whole_day(0), reason: "" }
  expect gauges_used(gauges(a, b, b), [within_20]) == "bbbb"
  expect gauges_used(gauges(a, b, b) + [source(5, 2, 0, [31, 32, 33, 34])], [within_20]) == "aaaa"
  expect gauges_used(gauges(a, b, b), [within_20], [note]) == "aaaa"
  expect gauges_used(gauges(a, b, [2, 2, 2, 2]), [within_20]) == "aaaa"
  expect gauges_used(gauges(a, b, [501, 2, 503, 504]), [within_20]) == "aaaa"
}

fn preference(gauge: Gauge, from: Int = 0, until: Int = 24 * hour) -> Preference {
  Preference { gauge, period: Period { from, until }, reason: "" }
}

const rising: List<station.Millimeters> = [1, 2, 3, 4, 5, 6, 7, 8]

test "a preference includes its first second, and leaves out its last" {
  sources = gauges(rising, rising, rising)
  expect gauges_used(sources, [], [], [preference(2, 3 * hour, 5 * hour)]) == "aaaccaaa"
  expect gauges_used(sources, [], [], [preference(2, 3 * hour + 1, 5 * hour + 1)]) == "aaaaccaa"
}

test "in an overlap, the earlier preference doesn't even make its gauge second" {
  sources = gauges(rising, rising[..4], rising)
  expect gauges_used(sources, [], [], [preference(2), preference(1, 3 * hour, 6 * hour)])
    == "cccbaacc"
}

test "a preferred gauge is still passed over if it's marked bad, stuck, a spike or outvoted" {
  storm = [preference(2)]
  note = Note { gauge: 2, period: Period { from: 3 * hour, until: 4 * hour }, reason: "" }
  expect gauges_used(gauges(rising, rising, rising), [], [note], storm) == "cccaaacc"
  expect gauges_used(gauges(rising, rising, [1, 1, 1, 1, 5, 6, 7, 8]), [], [], storm) == "aaaaaacc"
  expect gauges_used(gauges(rising, rising, [1, 2, 3, 900, 5, 6, 7, 8]), [], [], storm)
    == "cccaaacc"
  expect gauges_used(gauges(rising, rising, [1, 2, 3, 60, 5, 6, 7, 8]), [within_20], [], storm)
    == "cccaaacc"
}
