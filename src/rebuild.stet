// Brings the blocks up to date with the journal, and leaves alone those that already are.
import ./blocks { Sample, Source }
import ./journal { Digest, Journal }
import ./plan { Recipe }
import ./readings
import ./selection { Selector }
import ./station { Station }
import ./times { Day }

// What the catalog knows of a block: what it was built from, and what came of that.
pub data Built { recipe: Recipe, start: Selector, end: Selector, digest: Digest }

// Returns the selector that a day starts with, given the blocks before it.
fn start_after(earlier: [Built], day: Day) -> Selector {
  last = earlier.last() else return Selector {}
  if last.recipe.day == day - 1 { last.end } else { last.end.after_gap() }
}

// Returns an index of the journal's blocks. `load` reads a delivery's file, given its number, and
// `keep` stores a block that had to be built. To rebuild everything, pass no `old_index`.
pub fn refresh<E>(
  station: Station,
  journal: Journal,
  old_index: [Built],
  load: fn(Int) -> List<u8> fails E,
  keep: fn(Day, List<Sample>) -> Digest fails E,
) -> List<Built> {
  // No block is left with a recipe or a start that's out of date.
  claim if succeeds {
    result.map(built => built.recipe) == plan.recipes(station, journal)
  }

  claim if succeeds {
    every at, built in result { built.start == start_after(result[..at], built.recipe.day) }
  }

  reusable = Map.of(old_index, built => (built.recipe.day, built))
  notes = journal.notes()
  var index = List<Built>(), loaded = Map<Int, Frozen<Source>>()
  for recipe in plan.recipes(station, journal) {
    invariant every _, source in loaded { readings.are_in_order(source.readings, station.step) }

    start = start_after(index, recipe.day)
    if reusable.get(recipe.day) is some(had) and had.recipe == recipe and had.start == start {
      index.push(had)
      continue
    }

    // A card can cover years, so it's read once, and held until the days have passed its end.
    window = blocks.with_margin(times.whole_day(recipe.day), station)
    loaded.retain((_, source) => source.readings.last() is some(last) and last.time >= window.from)
    for number in recipe.deliveries {
      invariant every _, source in loaded { readings.are_in_order(source.readings, station.step) }

      if loaded.has(number) { continue }
      gauge = journal.delivery(number).gauge
      loaded[number] = blocks.read_source(number, gauge, load(number), station.step)
    }

    sources = recipe.deliveries.map(number => loaded[number])
    block = blocks.build(station, recipe.day, start, sources, recipe.notes.map(it => notes[it]))
    index.push(Built { recipe, start, end: block.end, digest: keep(recipe.day, block.samples) })
  }

  index
}
