// Brings the blocks up to date with the journal, and leaves alone those that already are.
import sha256
import ./block_file
import ./blocks { Sample, Source }
import ./journal { Digest, Journal, Note }
import ./plan { Recipe }
import ./readings
import ./rules { Evidence }
import ./selection { Selector }
import ./station { Station }
import ./times { Day, Period }

part proofs/rebuild

// What the catalog knows of a block: what it was built from, and what came of that.
pub data Built { recipe: Recipe, start: Selector, end: Selector, digest: Digest }

// Returns the selector that a day starts with, given the blocks before it.
pub fn start_after(earlier: [Built], day: Int) -> Selector {
  last = earlier.last() else return Selector {}
  if last.recipe.day + 1 == day { last.end } else { last.end.after_gap() }
}

// What each delivery's sealed file holds, by the delivery's number. Only claims have this.
pub type Files = Map<Int, List<u8>>

// Every file is read through here, so that claims can speak of what was read.
fn read_file<E>(number: Int, load: fn(Int) -> List<u8> fails E) -> List<u8> { load(number) }

pub spec fn were_read(files: Files) -> Bool {
  every read_file(number, _) returned file { files.get(number) == file }
}

pub spec fn source_of(
  number: Int,
  station: Station,
  journal: Journal,
  files: Files,
) -> Frozen<Source> {
  gauge = if journal.entries.get(number - 1) is some(:delivery(it)) { it.gauge } else { 0 }
  found = readings.known(files.get(number) else [], station.step) else []
  Frozen.of(Source { delivery: number, gauge, readings: found })
}

pub spec fn note_of(number: Int, journal: Journal) -> Note {
  some(:note(note)) = journal.entries.get(number - 1)
    else return Note { gauge: 0, period: Period { from: 0, until: 0 }, reason: "" }
  note
}

pub spec fn evidence_of(
  deliveries: [Int],
  notes: [Int],
  station: Station,
  journal: Journal,
  files: Files,
) -> Evidence {
  Evidence {
    station,
    sources: deliveries.map(number => source_of(number, station, journal, files)),
    notes: notes.map(number => note_of(number, journal)),
  }
}

// This is for claims. To a proof it's none if encoding doesn't return.
pub fn digest_of(samples: [Sample]) -> Digest? { sha256.sha256(block_file.encode(samples)) }

spec fn is_recorded(recipe: Recipe, journal: Journal) -> Bool {
  (every number in recipe.deliveries { 1 <= number <= journal.entries.size })
    and every number in recipe.notes { 1 <= number <= journal.entries.size }
}

// Returns what the rules give for a block's own recipe and start.
pub spec fn contents(
  built: Built,
  station: Station,
  journal: Journal,
  files: Files,
) -> List<Sample> {
  evidence = evidence_of(built.recipe.deliveries, built.recipe.notes, station, journal, files)
  from = rules.first_slot(built.recipe.day, station.step)
  evidence.series(built.start, from, rules.first_slot(built.recipe.day + 1, station.step))
}

// The block's contents and its end are what the rules give for its own recipe and start. That stays
// true as the journal grows, even if the block goes out of date.
pub spec fn is_faithful(built: Built, station: Station, journal: Journal, files: Files) -> Bool {
  opaque

  evidence = evidence_of(built.recipe.deliveries, built.recipe.notes, station, journal, files)
  from = rules.first_slot(built.recipe.day, station.step)
  until = rules.first_slot(built.recipe.day + 1, station.step)
  series = contents(built, station, journal, files)
  is_recorded(built.recipe, journal)
    and built.end == evidence.selector(built.start, from, until)
    and series.size <= times.day_seconds
    and digest_of(series) == built.digest
}

pub spec fn are_faithful(index: [Built], station: Station, journal: Journal, files: Files) -> Bool {
  every built in index { is_faithful(built, station, journal, files) }
}

pub spec fn are_chained(index: [Built]) -> Bool {
  every at, built in index { built.start == start_after(index[..at], built.recipe.day) }
}

// Returns an index of the journal's blocks. `load` reads a delivery's file, given its number, and
// `keep` stores a block that had to be built. To rebuild everything, pass no `old_index`.
pub fn refresh<E>(
  station: Station,
  journal: Journal,
  old_index: [Built],
  load: fn(Int) -> List<u8> fails E,
  keep: fn(Day, Digest, [u8]) fails E,
) -> List<Built> {
  // No block is left with a recipe or a start that's out of date.
  claim if succeeds {
    result.map(built => built.recipe) == plan.recipes(station, journal)
  }

  claim if succeeds {
    plan.is_plan(result.map(built => built.recipe), station, journal)
  }

  claim if succeeds { are_chained(result) }

  claim every files: Files {
    if succeeds and were_read(files) and are_faithful(old_index, station, journal, files) {
      are_faithful(result, station, journal, files)
    }
  }

  reusable = Map.of(old_index, built => (built.recipe.day, built))
  notes = journal.notes()
  var index = List<Built>(), loaded = Map<Int, Frozen<Source>>()
  recipes = plan.recipes(station, journal)
  for done, recipe in recipes {
    invariant index.map(built => built.recipe) == recipes[..done]
    invariant are_chained(index)
    invariant every _, source in loaded { readings.are_in_order(source.readings, station.step) }
    invariant every files: Files {
      if were_read(files) { are_sources(loaded, station, journal, files) }
    }

    invariant every files: Files {
      if were_read(files) and are_faithful(old_index, station, journal, files) {
        are_faithful(index, station, journal, files)
      }
    }

    start = start_after(index, recipe.day)
    if reusable.get(recipe.day) is some(had) and had.recipe == recipe and had.start == start {
      prove old_index.has(had)
      index.push(had)
      continue
    }

    prove is_recorded(recipe, journal)
        and every it in recipe.notes { notes.get(it) == note_of(it, journal) } by {
      plan_is_recorded(recipes, done, station, journal)
    }

    sources = gather(edit loaded, recipe, station, journal, load)
    built = build(recipe, start, station, journal, sources, recipe.notes.map(it => notes[it]), keep)
    index.push(built)
  }

  index
}

// Recording more leaves the old blocks fit to be passed to `refresh`.
pub proof fn stay_faithful(
  index: [Built],
  station: Station,
  earlier: Journal,
  later: Journal,
  files: Files,
) {
  require are_faithful(index, station, earlier, files), later.entries.starts_with(earlier.entries)

  claim are_faithful(index, station, later, files)

  prove every built in index { is_faithful(built, station, later, files) } by {
    stays_faithful(built, station, earlier, later, files)
  }
}

// What `refresh` claims leaves it only one possible answer, whatever it reused.
pub proof fn partial_equals_full(
  partial: [Built],
  full: [Built],
  station: Station,
  journal: Journal,
  files: Files,
) {
  require partial.map(built => built.recipe) == full.map(built => built.recipe)
  require are_chained(partial), are_faithful(partial, station, journal, files)
  require are_chained(full), are_faithful(full, station, journal, files)

  claim partial == full

  agree_so_far(partial, full, partial.size, station, journal, files)
}

spec fn are_sources(
  loaded: Map<Int, Frozen<Source>>,
  station: Station,
  journal: Journal,
  files: Files,
) -> Bool {
  every number, source in loaded { source == source_of(number, station, journal, files) }
}

// Returns a recipe's deliveries. A card can cover years, so it's read once, and held in `loaded`
// until the days have passed its end.
fn gather<E>(
  edit loaded: Map<Int, Frozen<Source>>,
  recipe: Recipe,
  station: Station,
  journal: Journal,
  load: fn(Int) -> List<u8> fails E,
) -> List<Frozen<Source>> {
  proved require every _, source in loaded { readings.are_in_order(source.readings, station.step) }
  claim every _, source in loaded { readings.are_in_order(source.readings, station.step) }
  claim if succeeds { rules.are_on_steps(result, station.step) }
  claim every files: Files {
    if succeeds and were_read(files) and are_sources(old loaded, station, journal, files) {
      are_sources(loaded, station, journal, files)
        and result == recipe.deliveries.map(number => source_of(number, station, journal, files))
    }
  }

  window = blocks.with_margin(times.whole_day(recipe.day), station)
  loaded.retain((_, source) => source.readings.last() is some(last) and last.time >= window.from)
  for number in recipe.deliveries {
    invariant every _, source in loaded { readings.are_in_order(source.readings, station.step) }

    if loaded.has(number) { continue }
    gauge = journal.delivery(number).gauge
    loaded[number] = blocks.read_source(number, gauge, read_file(number, load), station.step)
  }

  recipe.deliveries.map(number => loaded[number])
}

fn build<E>(
  recipe: Recipe,
  start: Selector,
  station: Station,
  journal: Journal,
  sources: [Frozen<Source>],
  notes: [Note],
  keep: fn(Day, Digest, [u8]) fails E,
) -> Built {
  proved require rules.are_on_steps(sources, station.step), is_recorded(recipe, journal)
  proved require notes == recipe.notes.map(number => note_of(number, journal))
  claim if succeeds { result.recipe == recipe and result.start == start }
  claim every files: Files {
    if succeeds
        and sources == recipe.deliveries.map(number => source_of(number, station, journal, files)) {
      is_faithful(result, station, journal, files)
    }
  }

  block = blocks.build(station, recipe.day, start, sources, notes)
  file = block_file.encode(block.samples)
  digest = sha256.sha256(file)
  prove digest_of(block.samples) == digest
  prove block.samples.size <= times.day_seconds
  keep(recipe.day, digest, file)
  Built { recipe, start, end: block.end, digest }
}
