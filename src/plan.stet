// Works out which days have a block, and what each is built from.
//
// Journal entries never change, so a block is up to date as long as it has the same recipe, and the
// day before hands it the same selector. Nothing has to track which command spoiled which block.
import ./blocks
import ./journal { Journal }
import ./station { Station }
import ./times { Day, Period }

// The numbers of the journal entries that can affect a day.
pub data Recipe {
  day: Day,
  deliveries: List<Int> = [],  // Where they overlap, the later in this list wins.
  notes: List<Int> = [],
}

// Returns a recipe for each day that has a reading, in order.
pub fn recipes(station: Station, journal: Journal) -> List<Recipe> {
  deliveries = journal.deliveries()
  var days = Set<Day>()
  for _, delivery in deliveries {
    for span in delivery.spans {
      for day in times.day_of(span.from)..=times.day_of(span.until - 1) { days.add(day) }
    }
  }

  var found = days.keys().sorted().map(day => Recipe { day })
  for number in deliveries.keys().sorted_by(number => (Int(deliveries[number].medium), number)) {
    for span in deliveries[number].spans {
      (first, end) = positions_touching(found, blocks.with_margin(span, station))
      for at in first..end { found[at].deliveries.push_unique(number) }
    }
  }

  for number, note in journal.notes() {
    (first, end) = positions_touching(found, note.period)
    for at in first..end { found[at].notes.push(number) }
  }

  found
}

fn positions_touching(in_order: [Recipe], period: Period) -> (Int, Int) {
  first = in_order.partition_point(recipe => times.whole_day(recipe.day).until <= period.from)
  end = in_order.partition_point(recipe => times.whole_day(recipe.day).from < period.until)
  (first, end)
}
