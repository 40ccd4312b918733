import ./journal { Delivery, Entry, Medium, Note, Offset, Tolerance }

const hour = 3600

// Its margin is three hours.
const hourly = Station {
  names: ["a", "b", "c"],
  step: hour,
  stuck_readings: 2,
  spike_mm: 100,
  settle_readings: 3,
}

fn delivery(medium: Medium, first_hour: Int, last_hour: Int) -> Entry {
  span = Period { from: first_hour * hour, until: last_hour * hour + 1 }
  :delivery(Delivery {
    gauge: 0,
    medium,
    name: "",
    digest: [u8.wrap(first_hour); 32],
    spans: [span],
  })
}

fn recipes_of(entries: [Entry]) -> List<Recipe> {
  var journal = Journal()
  for entry in entries { _ = journal.record(entry) }
  recipes(hourly, journal)
}

test "cards come after the radio, and days without readings have no block" {
  expect recipes_of([delivery(:card, 5, 30), delivery(:radio, 6, 7), delivery(:radio, -40, -40)])
    == [
      Recipe { day: -2, deliveries: [3] },
      Recipe { day: 0, deliveries: [2, 1] },
      Recipe { day: 1, deliveries: [1] },
    ]
}

test "a delivery reaches the days beside it only within the margin" {
  around = [delivery(:radio, -12, -12), delivery(:radio, 36, 36)]
  expect recipes_of(around + [delivery(:radio, 3, 20)]).map(it => it.deliveries.has(3))
    == [false, true, false]
  expect recipes_of(around + [delivery(:radio, 2, 21)]).map(it => it.deliveries.has(3))
    == [true, true, true]
}

test "a note reaches just the days that it covers" {
  note = Note { gauge: 0, period: times.whole_day(1), reason: "" }
  expect recipes_of([delivery(:card, 0, 71), :note(note)]).map(it => it.notes.size) == [0, 1, 0]
}

test "a withdrawn delivery has no blocks" {
  expect recipes_of([delivery(:card, 0, 71), :withdrawal(1)]) == []
}

fn offset(from: Int, mm: Int = 5) -> Entry { :offset(Offset { gauge: 1, from, mm }) }

fn tolerance(from: Int, mm: Int = 5) -> Entry { :tolerance(Tolerance { from, mm }) }

// Returns the revisions of days 0 to 2.
fn revisions_of(entries: [Entry]) -> List<List<Int>> {
  recipes_of(entries + [delivery(:card, 0, 71)]).map(it => it.revisions.sorted())
}

test "a tolerance reaches just the days on which it applies" {
  expect revisions_of([tolerance(24 * hour), tolerance(48 * hour)]) == [[], [1], [2]]
  expect revisions_of([tolerance(24 * hour - 1), tolerance(48 * hour + 1)]) == [[1], [1], [1, 2]]
  expect revisions_of([tolerance(0), tolerance(0, mm: 6)]) == [[2], [2], [2]]
  expect revisions_of([tolerance(0), tolerance(0, mm: 6), :withdrawal(2)]) == [[1], [1], [1]]
}

test "an offset reaches only days that have a tolerance" {
  offsets = [offset(-hour), offset(30 * hour)]
  expect revisions_of(offsets) == [[], [], []]
  expect revisions_of(offsets + [tolerance(24 * hour)]) == [[], [1, 2, 3], [2, 3]]
}
