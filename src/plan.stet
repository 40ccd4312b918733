// Works out which days have a block, and what each is built from.
//
// Journal entries never change, so a block is up to date as long as it has the same recipe, and the
// day before hands it the same selector. Nothing has to track which command spoiled which block.
import ./blocks
import ./journal { Delivery, Journal }
import ./quality
import ./schedule { Parameter, Revision, Schedule }
import ./station { Station, ranks }
import ./times { Day, Period }

// The numbers of the journal entries that can affect a day.
pub data Recipe {
  day: Day,
  deliveries: List<Int> = [],  // Where they overlap, the later in this list wins.
  notes: List<Int> = [],
  revisions: List<Int> = [],    // The tolerances and offsets that the gauges are compared by.
  preferences: List<Int> = [],  // Here too the later wins.
}

pub spec fn touches(from: Int, until: Int, day: Int) -> Bool {
  from < (day + 1) * times.day_seconds and day * times.day_seconds < until
}

// The delivery is in force, and one of its spans touches the day, or comes within `margin` seconds.
pub spec fn delivery_reaches(journal: Journal, number: Int, day: Int, margin: Int) -> Bool {
  journal.delivery_in_force(number) is some(delivery)
    and any span in delivery.spans { touches(span.from - margin, span.until + margin, day) }
}

pub spec fn note_reaches(journal: Journal, number: Int, day: Int) -> Bool {
  journal.note_in_force(number) is some(note) and touches(note.period.from, note.period.until, day)
}

// Returns those of these preferences that touch the day.
pub spec fn preferences_on(day: Int, numbers: [Int], journal: Journal) -> List<Int> {
  numbers.filter(number => {
    period = journal.preference_numbered(number).period
    touches(period.from, period.until, day)
  })
}

pub spec fn lists_preferences(numbers: [Int], day: Int, journal: Journal) -> Bool {
  opaque

  numbers == preferences_on(day, journal.preferences_through(journal.entries.size), journal)
}

spec fn is_card(journal: Journal, number: Int) -> Bool {
  journal.delivery_in_force(number) is some(delivery) and delivery.medium is :card
}

// A card beats the radio, and between two of a kind the later delivery wins.
pub spec fn beats(journal: Journal, winner: Int, loser: Int) -> Bool {
  if is_card(journal, winner) == is_card(journal, loser) {
    winner > loser
  } else {
    is_card(journal, winner)
  }
}

pub spec fn are_ranked(journal: Journal, numbers: [Int]) -> Bool {
  every i in 0..numbers.size {
    every j in i + 1..numbers.size { beats(journal, numbers[j], numbers[i]) }
  }
}

spec fn are_by_day(in_order: [Recipe]) -> Bool {
  every i in 0..in_order.size {
    every j in i + 1..in_order.size { in_order[i].day < in_order[j].day }
  }
}

// The numbers are of revisions that have begun by the day's end. They have each one that applies at
// a time of the day that has a tolerance, and there are none unless a tolerance has begun.
pub spec fn lists_revisions(numbers: [Int], day: Int, all: [Revision]) -> Bool {
  opaque

  last = (day + 1) * times.day_seconds - 1
  (every number in numbers {
    any it in all { it.entry == number and it.from <= last }
  })
    and (numbers == [] or any it in all { schedule.has_begun(it, :tolerance, last) })
    and every parameter: Parameter, time: Int {
      if day * times.day_seconds <= time <= last
          and schedule.applying(all, :tolerance, time) is not none
          and schedule.applying(all, parameter, time) is some(it) {
        numbers.has(it.entry)
      }
    }
}

proof fn order_is_ignored(numbers: [Int], day: Int, a: [Revision], b: [Revision]) {
  require schedule.are_distinct(a), every it: Revision { a.has(it) == b.has(it) }
  require lists_revisions(numbers, day, a)

  claim lists_revisions(numbers, day, b)

  prove every parameter: Parameter, time: Int {
    schedule.applying(a, parameter, time) == schedule.applying(b, parameter, time)
  }
}

// The recipe lists every delivery, note and preference in force that reaches its day, and no other,
// and the revisions that the day needs.
pub spec fn is_complete(recipe: Recipe, station: Station, journal: Journal) -> Bool {
  margin = quality.margin(station) * station.step
  lists_revisions(recipe.revisions, recipe.day, journal.revisions_in_force())
    and lists_preferences(recipe.preferences, recipe.day, journal)
    and are_ranked(journal, recipe.deliveries)
    and every number: Int {
      recipe.deliveries.has(number) == delivery_reaches(journal, number, recipe.day, margin)
        and recipe.notes.has(number) == note_reaches(journal, number, recipe.day)
    }
}

// Each day that a delivery in force touches has one recipe, which is complete.
pub spec fn is_plan(found: [Recipe], station: Station, journal: Journal) -> Bool {
  are_by_day(found)
    and (every recipe in found { is_complete(recipe, station, journal) })
    and every day: Day, number: Int {
      if delivery_reaches(journal, number, day, 0) {
        any recipe in found { recipe.day == day }
      }
    }
}

// Returns a recipe for each day that has a reading, in order.
pub fn recipes(station: Station, journal: Journal) -> List<Recipe> {
  claim is_plan(result, station, journal)

  deliveries = journal.deliveries()
  var found = with_revisions(days_touched(deliveries), journal)
  add_preferences(edit found, journal)
  spec preferences = found.map(it => it.preferences)
  spec revisions = found.map(it => it.revisions)
  spec days = found.map(it => it.day)
  prove every day: Day, number: Int {
    if delivery_reaches(journal, number, day, 0) { days.has(day) }
  }

  spec margin = quality.margin(station) * station.step
  ranked = deliveries.keys().sorted_by(number => (Int(deliveries[number].medium), number))
  prove are_ranked(journal, ranked)
  prove every number: Int {
    ranked.has(number) == (journal.delivery_in_force(number) is not none)
  }

  for done, number in ranked {
    invariant found.size == days.size and are_by_day(found)
    invariant every at, recipe in found {
      recipe.day == days[at]
        and recipe.revisions == revisions[at]
        and recipe.preferences == preferences[at]
        and recipe.notes == []
    }

    invariant every recipe in found { are_ranked(journal, recipe.deliveries) }
    invariant every recipe in found {
      every it: Int {
        recipe.deliveries.has(it)
          == (ranked[..done].has(it) and delivery_reaches(journal, it, recipe.day, margin))
      }
    }

    add_delivery(edit found, number, deliveries[number].spans, station)
  }

  spec before = found
  notes = journal.notes()
  for number, note in notes {
    invariant found.size == days.size and are_by_day(found)
    invariant every at, recipe in found {
      recipe.day == days[at]
        and recipe.revisions == revisions[at]
        and recipe.preferences == preferences[at]
        and recipe.deliveries == before[at].deliveries
    }

    invariant every recipe in found {
      every it: Int {
        recipe.notes.has(it) == (not _rest.has(it) and note_reaches(journal, it, recipe.day))
      }
    }

    add_note(edit found, number, note.period)
  }

  found
}

// Returns a recipe for each day, which has no deliveries, notes or preferences yet.
fn with_revisions(days: [Day], journal: Journal) -> List<Recipe> {
  claim result.size == days.size
  claim every at, it in result {
    it.day == days[at]
      and it.deliveries == []
      and it.notes == []
      and it.preferences == []
      and lists_revisions(it.revisions, it.day, journal.revisions_in_force())
  }

  recorded = journal.schedule()
  days.map(day => {
    revisions = revisions_on(day, recorded)
    proof order_is_ignored(revisions, day, recorded.all, journal.revisions_in_force())
    Recipe { day, revisions }
  })
}

// Until there's a tolerance, offsets can't change which gauge is chosen, so they're left out.
fn revisions_on(day: Day, recorded: Schedule) -> List<Int> {
  claim lists_revisions(result, day, recorded.all)

  period = times.whole_day(day)
  var found = recorded.during(:tolerance, period)
  if found.is_empty() { return [] }
  for gauge in ranks { found.append(recorded.during(:offset(gauge), period)) }
  found.map(revision => revision.entry)
}

fn days_touched(deliveries: Map<Int, Delivery>) -> List<Day> {
  claim every i in 0..result.size {
    every j in i + 1..result.size { result[i] < result[j] }
  }

  claim every _, delivery in deliveries {
    every span in delivery.spans {
      every day: Day {
        if touches(span.from, span.until, day) { result.has(day) }
      }
    }
  }

  var days = Set<Day>()
  for _, delivery in deliveries {
    invariant every number, done in deliveries {
      if not _rest.has(number) { has_days(days, done.spans) }
    }

    add_days(edit days, delivery.spans)
  }

  days.keys().sorted()
}

spec fn has_days(days: Set<Day>, spans: [Period]) -> Bool {
  every span in spans {
    every day: Day {
      if touches(span.from, span.until, day) { days.has(day) }
    }
  }
}

fn add_days(edit days: Set<Day>, spans: [Period]) {
  claim has_days(days, spans)
  claim every day: Day {
    if (old days).has(day) { days.has(day) }
  }

  for span in spans {
    first = times.day_of(span.from)
    for day in first..times.day_of(span.until - 1) + 1 { days.add(day) }
  }
}

fn add_delivery(edit found: List<Recipe>, number: Int, spans: [Period], station: Station) {
  spec margin = quality.margin(station) * station.step
  proved require are_by_day(found), every recipe in found { not recipe.deliveries.has(number) }
  claim found.size == (old found).size
  claim every at, was in old found {
    found[at].day == was.day
      and found[at].revisions == was.revisions
      and found[at].preferences == was.preferences
      and found[at].notes == was.notes
      and found[at].deliveries
        == if any span in spans { touches(span.from - margin, span.until + margin, was.day) } {
          was.deliveries + [number]
        } else {
          was.deliveries
        }
  }

  for span in spans {
    (first, end) = positions_touching(found, blocks.with_margin(span, station))
    for at in first..end { found[at].deliveries.push_unique(number) }
  }
}

fn add_note(edit found: List<Recipe>, number: Int, period: Period) {
  proved require are_by_day(found)
  claim found.size == (old found).size
  claim every at, was in old found {
    found[at].day == was.day
      and found[at].revisions == was.revisions
      and found[at].preferences == was.preferences
      and found[at].deliveries == was.deliveries
      and found[at].notes
        == if touches(period.from, period.until, was.day) {
          was.notes + [number]
        } else {
          was.notes
        }
  }

  (first, end) = positions_touching(found, period)
  for at in first..end { found[at].notes.push(number) }
}

fn add_preferences(edit found: List<Recipe>, journal: Journal) {
  proved require are_by_day(found), every recipe in found { recipe.preferences == [] }
  claim found.size == (old found).size
  claim every at, was in old found {
    found[at] == Recipe { ..was, preferences: found[at].preferences }
      and lists_preferences(found[at].preferences, was.day, journal)
  }

  numbers = journal.preference_numbers()
  for done, number in numbers {
    invariant every at, was in old found {
      found[at] == Recipe { ..was, preferences: found[at].preferences }
        and found[at].preferences == preferences_on(was.day, numbers[..done], journal)
    }

    (first, end) = positions_touching(found, journal.preference(number).period)
    for at in first..end { found[at].preferences.push(number) }
  }
}

fn positions_touching(in_order: [Recipe], period: Period) -> (Int, Int) {
  proved require are_by_day(in_order)
  claim 0 <= result.0 and result.1 <= in_order.size
  claim every at, recipe in in_order {
    (result.0 <= at < result.1) == touches(period.from, period.until, recipe.day)
  }

  first = in_order.partition_point(recipe => times.whole_day(recipe.day).until <= period.from)
  end = in_order.partition_point(recipe => times.whole_day(recipe.day).from < period.until)
  (first, end)
}
