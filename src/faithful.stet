// What it means for a block to be right, and why that makes a partial rebuild equal a full one.
part of rebuild

// What each delivery's sealed file holds, by the delivery's number. Only claims have this.
pub type Files = Map<Int, List<u8>>

pub spec fn were_read(files: Files) -> Bool {
  every read_file(number, _) returned file { files.get(number) == file }
}

// In these four, a number that isn't of the right kind of entry only gets some answer or other.

pub spec fn source_of(
  number: Int,
  station: Station,
  journal: Journal,
  files: Files,
) -> Frozen<Source> {
  some(:delivery(delivery)) = journal.entries.get(number - 1)
    else return Frozen.of(Source { delivery: number, gauge: 0, readings: [] })
  dialect = readings.Dialect { last_line: delivery.last_line, no_value: delivery.no_value }
  found = readings.known(files.get(number) else [], station.step, dialect) else []
  Frozen.of(Source { delivery: number, gauge: delivery.gauge, readings: found })
}

pub spec fn note_of(number: Int, journal: Journal) -> Note {
  some(:note(note)) = journal.entries.get(number - 1)
    else return Note { gauge: 0, period: Period { from: 0, until: 0 }, reason: "" }
  note
}

pub spec fn preference_of(number: Int, journal: Journal) -> Preference {
  some(:preference(preference)) = journal.entries.get(number - 1)
    else return Preference { gauge: 0, period: Period { from: 0, until: 0 }, reason: "" }
  preference
}

pub spec fn revision_of(number: Int, journal: Journal) -> Revision {
  journal.revision_numbered(number)
    else Revision { entry: 0, parameter: :tolerance, from: 0, mm: 0 }
}

pub spec fn evidence_of(
  deliveries: [Int],
  notes: [Int],
  revisions: [Revision],
  preferences: [Int],
  station: Station,
  journal: Journal,
  files: Files,
) -> Evidence {
  Evidence {
    station,
    sources: deliveries.map(number => source_of(number, station, journal, files)),
    notes: notes.map(number => note_of(number, journal)),
    revisions,
    preferences: preferences.map(number => preference_of(number, journal)),
  }
}

pub spec fn own_evidence(
  recipe: Recipe,
  station: Station,
  journal: Journal,
  files: Files,
) -> Evidence {
  revisions = recipe.revisions.map(number => revision_of(number, journal))
  evidence_of(
    recipe.deliveries, recipe.notes, revisions, recipe.preferences, station, journal, files,
  )
}

// This is for claims. To a proof it's none if encoding doesn't return.
pub fn digest_of(samples: [Sample], disputes: [Dispute]) -> Digest? {
  sha256.sha256(block_file.encode(samples, disputes))
}

spec fn is_recorded(recipe: Recipe, journal: Journal) -> Bool {
  (every number in recipe.deliveries { 1 <= number <= journal.entries.size })
    and (every number in recipe.revisions { 1 <= number <= journal.entries.size })
    and (every number in recipe.preferences { 1 <= number <= journal.entries.size })
    and every number in recipe.notes { 1 <= number <= journal.entries.size }
}

// Returns what the rules give for a block's own recipe and start.
pub spec fn contents(
  built: Built,
  station: Station,
  journal: Journal,
  files: Files,
) -> List<Sample> {
  evidence = own_evidence(built.recipe, station, journal, files)
  from = rules.first_slot(built.recipe.day, station.step)
  evidence.series(built.start, from, rules.first_slot(built.recipe.day + 1, station.step))
}

pub spec fn disputes_in(
  built: Built,
  station: Station,
  journal: Journal,
  files: Files,
) -> List<Dispute> {
  evidence = own_evidence(built.recipe, station, journal, files)
  from = rules.first_slot(built.recipe.day, station.step)
  evidence.disputes(from, rules.first_slot(built.recipe.day + 1, station.step))
}

// The block's contents, disputes and end are what the rules give for its own recipe and start. That
// stays true as the journal grows, even if the block goes out of date.
pub spec fn is_faithful(built: Built, station: Station, journal: Journal, files: Files) -> Bool {
  opaque

  evidence = own_evidence(built.recipe, station, journal, files)
  from = rules.first_slot(built.recipe.day, station.step)
  until = rules.first_slot(built.recipe.day + 1, station.step)
  series = contents(built, station, journal, files)
  disputes = disputes_in(built, station, journal, files)
  is_recorded(built.recipe, journal)
    and built.end == evidence.selector(built.start, from, until)
    and series.size <= times.day_seconds
    and disputes.size <= times.day_seconds
    and digest_of(series, disputes) == built.digest
}

pub spec fn are_faithful(index: [Built], station: Station, journal: Journal, files: Files) -> Bool {
  every built in index { is_faithful(built, station, journal, files) }
}

// Each block starts where the one before it left off.
pub spec fn are_chained(index: [Built]) -> Bool {
  every at, built in index { built.start == start_after(index[..at], built.recipe.day) }
}

spec fn are_sources(
  loaded: Map<Int, Frozen<Source>>,
  station: Station,
  journal: Journal,
  files: Files,
) -> Bool {
  every number, source in loaded { source == source_of(number, station, journal, files) }
}

// Recording more leaves the old blocks fit to be passed to `refresh`.
pub proof fn stay_faithful(
  index: [Built],
  station: Station,
  earlier: Journal,
  later: Journal,
  files: Files,
) {
  require are_faithful(index, station, earlier, files), later.entries.starts_with(earlier.entries)

  claim are_faithful(index, station, later, files)

  prove every built in index { is_faithful(built, station, later, files) } by {
    stays_faithful(built, station, earlier, later, files)
  }
}

// What `refresh` claims leaves it only one possible answer, whatever it reused.
pub proof fn partial_equals_full(
  partial: [Built],
  full: [Built],
  station: Station,
  journal: Journal,
  files: Files,
) {
  require partial.map(built => built.recipe) == full.map(built => built.recipe)
  require are_chained(partial), are_faithful(partial, station, journal, files)
  require are_chained(full), are_faithful(full, station, journal, files)

  claim partial == full

  agree_so_far(partial, full, partial.size, station, journal, files)
}
