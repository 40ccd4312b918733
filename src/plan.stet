// Works out which days have a block, and what each is built from.
//
// Journal entries never change, so a block is up to date as long as it has the same recipe, and the
// day before hands it the same selector. Nothing has to track which command spoiled which block.
import ./journal { Delivery, Journal, are_rising }
import ./quality
import ./schedule { Parameter, Revision, Schedule }
import ./station { Station, ranks }
import ./times { Day, Period }

// The numbers of the journal entries that can affect a day.
pub data Recipe {
  day: Day,
  deliveries: List<Int> = [],  // Where they overlap, the later in this list wins.
  notes: List<Int> = [],
  revisions: List<Int> = [],    // The tolerances and offsets that the gauges are compared by.
  preferences: List<Int> = [],  // Here too the later wins.
}

pub spec fn touches(from: Int, until: Int, day: Int) -> Bool {
  from < (day + 1) * times.day_seconds and day * times.day_seconds < until
}

// The delivery is in force, and one of its spans touches the day, or comes within `margin` seconds.
pub spec fn delivery_reaches(journal: Journal, number: Int, day: Int, margin: Int) -> Bool {
  journal.delivery_in_force(number) is some(delivery)
    and any span in delivery.spans { touches(span.from - margin, span.until + margin, day) }
}

pub spec fn note_reaches(journal: Journal, number: Int, day: Int) -> Bool {
  journal.note_in_force(number) is some(note) and touches(note.period.from, note.period.until, day)
}

pub spec fn preference_reaches(journal: Journal, number: Int, day: Int) -> Bool {
  journal.preference_in_force(number) is some(it) and touches(it.period.from, it.period.until, day)
}

spec fn is_card(journal: Journal, number: Int) -> Bool {
  journal.delivery_in_force(number) is some(delivery) and delivery.medium is :card
}

// A card beats the radio, and between two of a kind the later delivery wins.
pub spec fn beats(journal: Journal, winner: Int, loser: Int) -> Bool {
  if is_card(journal, winner) == is_card(journal, loser) {
    winner > loser
  } else {
    is_card(journal, winner)
  }
}

pub spec fn are_ranked(journal: Journal, numbers: [Int]) -> Bool {
  every i in 0..numbers.size {
    every j in i + 1..numbers.size { beats(journal, numbers[j], numbers[i]) }
  }
}

spec fn are_by_day(in_order: [Recipe]) -> Bool {
  every i in 0..in_order.size {
    every j in i + 1..in_order.size { in_order[i].day < in_order[j].day }
  }
}

// The numbers are of revisions that have begun by the day's end. They have each one that applies at
// a time of the day that has a tolerance, and there are none unless a tolerance has begun.
pub spec fn lists_revisions(numbers: [Int], day: Int, all: [Revision]) -> Bool {
  opaque

  last = (day + 1) * times.day_seconds - 1
  (every number in numbers {
    any it in all { it.entry == number and it.from <= last }
  })
    and (numbers == [] or any it in all { schedule.has_begun(it, :tolerance, last) })
    and every parameter: Parameter, time: Int {
      if day * times.day_seconds <= time <= last
          and schedule.applying(all, :tolerance, time) is not none
          and schedule.applying(all, parameter, time) is some(it) {
        numbers.has(it.entry)
      }
    }
}

proof fn order_is_ignored(numbers: [Int], day: Int, a: [Revision], b: [Revision]) {
  require schedule.are_distinct(a), every it: Revision { a.has(it) == b.has(it) }
  require lists_revisions(numbers, day, a)

  claim lists_revisions(numbers, day, b)

  prove every parameter: Parameter, time: Int {
    schedule.applying(a, parameter, time) == schedule.applying(b, parameter, time)
  }
}

// The recipe lists every delivery, note and preference in force that reaches its day, and no other,
// and the revisions that the day needs.
pub spec fn is_complete(recipe: Recipe, station: Station, journal: Journal) -> Bool {
  margin = quality.margin(station) * station.step
  lists_revisions(recipe.revisions, recipe.day, journal.revisions_in_force())
    and are_ranked(journal, recipe.deliveries)
    and are_rising(recipe.preferences)
    and every number: Int {
      recipe.deliveries.has(number) == delivery_reaches(journal, number, recipe.day, margin)
        and recipe.notes.has(number) == note_reaches(journal, number, recipe.day)
        and recipe.preferences.has(number) == preference_reaches(journal, number, recipe.day)
    }
}

// Each day that a delivery in force touches has one recipe, which is complete.
pub spec fn is_plan(found: [Recipe], station: Station, journal: Journal) -> Bool {
  are_by_day(found)
    and (every recipe in found { is_complete(recipe, station, journal) })
    and every day: Day, number: Int {
      if delivery_reaches(journal, number, day, 0) {
        any recipe in found { recipe.day == day }
      }
    }
}

// Returns a recipe for each day that has a reading, in order.
pub fn recipes(station: Station, journal: Journal) -> List<Recipe> {
  claim is_plan(result, station, journal)

  deliveries = journal.deliveries()
  days = days_touched(deliveries)
  margin = quality.margin(station) * station.step
  daily_deliveries = deliveries_by_day(days, deliveries, margin, journal)
  daily_notes = notes_by_day(days, journal)
  daily_preferences = preferences_by_day(days, journal)
  daily_revisions = revisions_by_day(days, journal)
  List.filled_by(days.size, at => Recipe {
    day: days[at],
    deliveries: daily_deliveries[at],
    notes: daily_notes[at],
    revisions: daily_revisions[at],
    preferences: daily_preferences[at],
  })
}

// Each of these four returns one of a recipe's lists for each day.

fn deliveries_by_day(
  days: [Day],
  deliveries: Map<Int, Delivery>,
  margin: Int,
  journal: Journal,
) -> List<List<Int>> {
  proved require are_rising(days)
  proved require every number: Int { deliveries.get(number) == journal.delivery_in_force(number) }
  claim result.size == days.size and every numbers in result { are_ranked(journal, numbers) }
  claim every at, day in days {
    every number: Int {
      result[at].has(number) == delivery_reaches(journal, number, day, margin)
    }
  }

  ranked = deliveries.keys().sorted_by(number => (Int(deliveries[number].medium), number))
  prove are_ranked(journal, ranked)
  prove every number: Int {
    ranked.has(number) == (journal.delivery_in_force(number) is not none)
  }

  by_day(days, ranked, number => deliveries[number].spans, margin)
}

fn notes_by_day(days: [Day], journal: Journal) -> List<List<Int>> {
  proved require are_rising(days)
  claim result.size == days.size
  claim every at, day in days {
    every number: Int { result[at].has(number) == note_reaches(journal, number, day) }
  }

  notes = journal.notes()
  by_day(days, notes.keys(), number => [notes[number].period])
}

fn preferences_by_day(days: [Day], journal: Journal) -> List<List<Int>> {
  proved require are_rising(days)
  claim result.size == days.size and every numbers in result { are_rising(numbers) }
  claim every at, day in days {
    every number: Int {
      result[at].has(number) == preference_reaches(journal, number, day)
    }
  }

  preferences = journal.preferences()
  by_day(days, preferences.keys(), number => [preferences[number].period])
}

// A revision has no period of its own, since it lasts until the next, so each day looks them up.
fn revisions_by_day(days: [Day], journal: Journal) -> List<List<Int>> {
  claim result.size == days.size
  claim every at, day in days {
    lists_revisions(result[at], day, journal.revisions_in_force())
  }

  recorded = journal.schedule()
  days.map(day => {
    revisions = revisions_on(day, recorded)
    proof order_is_ignored(revisions, day, recorded.all, journal.revisions_in_force())
    revisions
  })
}

// Until there's a tolerance, offsets can't change which gauge is chosen, so they're left out.
fn revisions_on(day: Day, recorded: Schedule) -> List<Int> {
  claim lists_revisions(result, day, recorded.all)

  period = times.whole_day(day)
  var found = recorded.during(:tolerance, period)
  if found.is_empty() { return [] }
  for gauge in ranks { found.append(recorded.during(:offset(gauge), period)) }
  found.map(revision => revision.entry)
}

fn days_touched(deliveries: Map<Int, Delivery>) -> List<Day> {
  claim are_rising(result)
  claim every _, delivery in deliveries {
    every span in delivery.spans {
      every day: Day {
        if touches(span.from, span.until, day) { result.has(day) }
      }
    }
  }

  var days = Set<Day>()
  for _, delivery in deliveries {
    invariant every number, done in deliveries {
      if not _rest.has(number) { has_days(days, done.spans) }
    }

    add_days(edit days, delivery.spans)
  }

  days.keys().sorted()
}

spec fn has_days(days: Set<Day>, spans: [Period]) -> Bool {
  every span in spans {
    every day: Day {
      if touches(span.from, span.until, day) { days.has(day) }
    }
  }
}

fn add_days(edit days: Set<Day>, spans: [Period]) {
  claim has_days(days, spans)
  claim every day: Day {
    if (old days).has(day) { days.has(day) }
  }

  for span in spans {
    first = times.day_of(span.from)
    for day in first..times.day_of(span.until - 1) + 1 { days.add(day) }
  }
}

spec fn any_touches(periods: [Period], margin: Int, day: Int) -> Bool {
  any period in periods { touches(period.from - margin, period.until + margin, day) }
}

// Returns a list for each day, of the entries with a period that touches it, or comes within
// `margin` seconds. The numbers keep their order.
fn by_day(
  days: [Day],
  numbers: [Int],
  periods_of: fn(Int) -> List<Period>,
  margin: Int = 0,
) -> List<List<Int>> {
  proved require are_rising(days)
  proved require every at, number in numbers { not numbers[..at].has(number) }
  claim result.size == days.size
  claim every at, day in days {
    result[at] == numbers.filter(number => any_touches(periods_of(number), margin, day))
  }

  var found = List<List<Int>>.filled(days.size, [])
  for done, number in numbers {
    invariant every at, day in days {
      found[at] == numbers[..done].filter(it => any_touches(periods_of(it), margin, day))
    }

    add_number(edit found, days, number, periods_of(number), margin)
  }

  found
}

fn add_number(
  edit found: List<List<Int>>,
  days: [Day],
  number: Int,
  periods: [Period],
  margin: Int,
) {
  proved require are_rising(days), found.size == days.size
  proved require every numbers in found { not numbers.has(number) }
  claim found.size == days.size
  claim every at, was in old found {
    found[at] == if any_touches(periods, margin, days[at]) { was + [number] } else { was }
  }

  for period in periods {
    reach = Period { from: period.from - margin, until: period.until + margin }
    (first, end) = positions_touching(days, reach)
    for at in first..end {
      if found[at].last() != number { found[at].push(number) }
    }
  }
}

fn positions_touching(days: [Day], period: Period) -> (Int, Int) {
  proved require are_rising(days)
  claim 0 <= result.0 and result.1 <= days.size
  claim every at, day in days {
    (result.0 <= at < result.1) == touches(period.from, period.until, day)
  }

  first = days.partition_point(day => times.whole_day(day).until <= period.from)
  end = days.partition_point(day => times.whole_day(day).from < period.until)
  (first, end)
}
