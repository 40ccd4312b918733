// Brings the blocks up to date with the journal, and leaves alone those that already are.
import sha256
import ./block_file
import ./blocks { Sample, Source }
import ./comparison { Dispute }
import ./journal { Digest, Journal, Note, Preference }
import ./plan { Recipe }
import ./readings
import ./rules { Evidence }
import ./schedule { Revision }
import ./selection { Selector }
import ./station { Station }
import ./times { Day, Period }

part faithful, proofs/rebuild

// What the catalog knows of a block: what it was built from, and what came of that.
pub data Built { recipe: Recipe, start: Selector, end: Selector, digest: Digest }

// Returns the selector that a day starts with, given the blocks before it.
pub fn start_after(earlier: [Built], day: Int) -> Selector {
  last = earlier.last() else return Selector {}
  if last.recipe.day + 1 == day { last.end } else { last.end.after_gap() }
}

// Every file is read through here, so that claims can speak of what was read.
fn read_file<E>(number: Int, load: fn(Int) -> List<u8> fails E) -> List<u8> { load(number) }

// Returns an index of the journal's blocks. `load` reads a delivery's file, given its number, and
// `keep` stores a block that had to be built. To rebuild everything, pass no `old_index`.
pub fn refresh<E>(
  station: Station,
  journal: Journal,
  old_index: [Built],
  load: fn(Int) -> List<u8> fails E,
  keep: fn(Day, Digest, [u8]) fails E,
) -> List<Built> {
  // No block is left with a recipe or a start that's out of date.
  claim if succeeds {
    result.map(built => built.recipe) == plan.recipes(station, journal)
  }

  claim if succeeds {
    plan.is_plan(result.map(built => built.recipe), station, journal)
  }

  claim if succeeds { are_chained(result) }

  // Nor with other contents, or another end, than the rules give for those.
  claim every files: Files {
    if succeeds and were_read(files) and are_faithful(old_index, station, journal, files) {
      are_faithful(result, station, journal, files)
    }
  }

  reusable = Map.of(old_index, built => (built.recipe.day, built))
  notes = journal.notes()
  preferences = journal.preferences()
  var index = List<Built>(), loaded = Map<Int, Frozen<Source>>()
  recipes = plan.recipes(station, journal)
  for done, recipe in recipes {
    invariant index.map(built => built.recipe) == recipes[..done]
    invariant are_chained(index)
    invariant every _, source in loaded { readings.are_in_order(source.readings, station.step) }
    invariant every files: Files {
      if were_read(files) { are_sources(loaded, station, journal, files) }
    }

    invariant every files: Files {
      if were_read(files) and are_faithful(old_index, station, journal, files) {
        are_faithful(index, station, journal, files)
      }
    }

    start = start_after(index, recipe.day)
    if reusable.get(recipe.day) is some(had) and had.recipe == recipe and had.start == start {
      prove old_index.has(had)
      index.push(had)
      continue
    }

    prove is_recorded(recipe, journal)
        and (every it in recipe.notes { notes.get(it) == note_of(it, journal) })
        and every it in recipe.preferences {
          preferences.get(it) == preference_of(it, journal)
        } by {
      plan_is_recorded(recipes, done, station, journal)
    }

    sources = gather(edit loaded, recipe, station, journal, load)
    own_notes = recipe.notes.map(it => notes[it])
    own_preferences = recipe.preferences.map(it => preferences[it])
    built = build(recipe, start, station, journal, sources, own_notes, own_preferences, keep)
    index.push(built)
  }

  index
}

// Returns a recipe's deliveries. A card can cover years, so it's read once, and held in `loaded`
// until the days have passed its end.
fn gather<E>(
  edit loaded: Map<Int, Frozen<Source>>,
  recipe: Recipe,
  station: Station,
  journal: Journal,
  load: fn(Int) -> List<u8> fails E,
) -> List<Frozen<Source>> {
  proved require every _, source in loaded { readings.are_in_order(source.readings, station.step) }
  claim every _, source in loaded { readings.are_in_order(source.readings, station.step) }
  claim if succeeds { rules.are_on_steps(result, station.step) }
  claim every files: Files {
    if succeeds and were_read(files) and are_sources(old loaded, station, journal, files) {
      are_sources(loaded, station, journal, files)
        and result == recipe.deliveries.map(number => source_of(number, station, journal, files))
    }
  }

  window = blocks.with_margin(times.whole_day(recipe.day), station)
  loaded.retain((_, source) => source.readings.last() is some(last) and last.time >= window.from)
  for number in recipe.deliveries {
    invariant every _, source in loaded { readings.are_in_order(source.readings, station.step) }

    if loaded.has(number) { continue }
    delivery = journal.delivery(number)
    loaded[number] = blocks.read_source(number, delivery, read_file(number, load), station.step)
  }

  recipe.deliveries.map(number => loaded[number])
}

fn build<E>(
  recipe: Recipe,
  start: Selector,
  station: Station,
  journal: Journal,
  sources: [Frozen<Source>],
  notes: [Note],
  preferences: [Preference],
  keep: fn(Day, Digest, [u8]) fails E,
) -> Built {
  proved require rules.are_on_steps(sources, station.step), is_recorded(recipe, journal)
  proved require notes == recipe.notes.map(number => note_of(number, journal))
  proved require preferences == recipe.preferences.map(number => preference_of(number, journal))
  claim if succeeds { result.recipe == recipe and result.start == start }
  claim every files: Files {
    if succeeds
        and sources == recipe.deliveries.map(number => source_of(number, station, journal, files)) {
      is_faithful(result, station, journal, files)
    }
  }

  revisions = recipe.revisions.map(number => journal.revision(number))
  prove revisions == recipe.revisions.map(number => revision_of(number, journal))
  block = blocks.build(station, recipe.day, start, sources, notes, revisions, preferences)
  file = block_file.encode(block.samples, block.disputes)
  digest = sha256.sha256(file)
  prove digest_of(block.samples, block.disputes) == digest
  prove block.samples.size <= times.day_seconds
  prove block.disputes.size <= times.day_seconds
  keep(recipe.day, digest, file)
  Built { recipe, start, end: block.end, digest }
}
