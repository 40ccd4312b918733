const weed = Note { gauge: 0, period: Period { from: 0, until: 60 }, reason: "weed" }

fn offset_of(mm: station.Millimeters) -> Entry { :offset(Offset { gauge: 0, from: 0, mm }) }

fn tolerance_of(mm: ToleranceHeight, from: Second = 0) -> Entry {
  :tolerance(Tolerance { from, mm })
}

fn preference_of(gauge: Gauge, reason: Str = "storm") -> Entry {
  :preference(Preference { gauge, period: weed.period, reason })
}

fn delivery_of(gauge: Gauge, medium: Medium, name: Str) -> Entry {
  :delivery(Delivery { gauge, medium, name, digest: [7; 32], spans: [] })
}

test "the same bytes are one delivery, whatever the file is called" {
  var journal = Journal()
  expect journal.record(delivery_of(0, :radio, "a")) == Recorded { number: 1, is_new: true }
  expect journal.record(delivery_of(0, :radio, "b")) == Recorded { number: 1, is_new: false }
  expect journal.record(delivery_of(0, :card, "a")).is_new
  expect journal.record(delivery_of(1, :radio, "a")).is_new
}

test "an offset that was replaced can be recorded again" {
  var journal = Journal()
  expect journal.record(offset_of(10)).is_new
  expect not journal.record(offset_of(10)).is_new
  expect journal.record(offset_of(20)).is_new
  expect journal.record(offset_of(10)).is_new
  expect journal.schedule().at(:offset(0), 0)?.entry == 3
}

test "a tolerance is a repeat until another that begins with it replaces it" {
  var journal = Journal()
  expect journal.record(tolerance_of(10)).is_new
  expect journal.record(offset_of(10)).is_new
  expect journal.record(tolerance_of(10, from: 60)).is_new
  expect journal.record(tolerance_of(10)) == Recorded { number: 1, is_new: false }
  expect journal.record(tolerance_of(20)).is_new
  expect journal.record(tolerance_of(10)).is_new
  expect [-1, 0, 59, 60].map(time => journal.schedule().at(:tolerance, time)?.entry)
    == [none, 5, 5, 3]
}

test "a preference is a repeat even under a later one, unless it has another reason" {
  var journal = Journal()
  expect journal.record(preference_of(2)).is_new
  expect journal.record(preference_of(1)).is_new
  expect journal.record(preference_of(2)) == Recorded { number: 1, is_new: false }
  expect journal.record(preference_of(2, "swell")).is_new
  expect journal.preferences().keys() == [1, 2, 3]
}

test "a withdrawn entry stays in the journal, counts no more, and can be recorded again" {
  entry = each(
    Entry.note(weed),
    offset_of(10),
    tolerance_of(10),
    preference_of(2),
    delivery_of(0, :card, "a"),
  )
  var journal = Journal()
  _ = journal.record(entry)
  expect journal.record(:withdrawal(1)) == Recorded { number: 2, is_new: true }
  expect journal.record(:withdrawal(1)) == Recorded { number: 2, is_new: false }
  expect journal.entries == [entry, :withdrawal(1)]
  expect journal.notes().size + journal.deliveries().size + journal.schedule().all.size == 0
  expect journal.preferences().keys() == []
  expect journal.record(entry) == Recorded { number: 3, is_new: true }
  expect journal.record(entry) == Recorded { number: 3, is_new: false }
}

test "neither a withdrawal nor a missing entry can be withdrawn" {
  var journal = Journal()
  _ = journal.record(:note(weed))
  _ = journal.record(:withdrawal(1))
  number = each(Int.min_value(), 0, 2, 3)
  expect journal.record(:withdrawal(number)) fails CannotWithdraw { .. }
  expect journal.entries.size == 2
}
