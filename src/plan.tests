import ./journal { Delivery, Entry, Medium, Note }

const hour = 3600

// Its margin is three hours.
const hourly = Station {
  names: ["a", "b", "c"],
  step: hour,
  stuck_readings: 2,
  spike_mm: 100,
  settle_readings: 3,
}

fn delivery(medium: Medium, first_hour: Int, last_hour: Int) -> Entry {
  span = Period { from: first_hour * hour, until: last_hour * hour + 1 }
  :delivery(Delivery {
    gauge: 0,
    medium,
    name: "",
    digest: [u8.wrap(first_hour); 32],
    spans: [span],
  })
}

fn recipes_of(entries: [Entry]) -> List<Recipe> {
  var journal = Journal()
  for entry in entries { _ = journal.record(entry) }
  recipes(hourly, journal)
}

test "cards come after the radio, and days without readings have no block" {
  expect recipes_of([delivery(:card, 5, 30), delivery(:radio, 6, 7), delivery(:radio, -40, -40)])
    == [
      Recipe { day: -2, deliveries: [3] },
      Recipe { day: 0, deliveries: [2, 1] },
      Recipe { day: 1, deliveries: [1] },
    ]
}

test "a delivery reaches the days beside it only within the margin" {
  around = [delivery(:radio, -12, -12), delivery(:radio, 36, 36)]
  expect recipes_of(around + [delivery(:radio, 3, 20)]).map(it => it.deliveries.has(3))
    == [false, true, false]
  expect recipes_of(around + [delivery(:radio, 2, 21)]).map(it => it.deliveries.has(3))
    == [true, true, true]
}

test "a note reaches just the days that it covers" {
  note = Note { gauge: 0, period: times.whole_day(1), reason: "" }
  expect recipes_of([delivery(:card, 0, 71), :note(note)]).map(it => it.notes.size) == [0, 1, 0]
}

test "a withdrawn delivery has no blocks" {
  expect recipes_of([delivery(:card, 0, 71), :withdrawal(1)]) == []
}
