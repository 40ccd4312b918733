part of rebuild

proof fn plan_is_recorded(recipes: [Recipe], at: Int, station: Station, journal: Journal) {
  require plan.is_plan(recipes, station, journal), 0 <= at < recipes.size

  claim is_recorded(recipes[at], journal)
  claim every number in recipes[at].notes {
    journal.note_in_force(number) == note_of(number, journal)
  }

  claim every number in recipes[at].preferences {
    journal.preference_in_force(number) == preference_of(number, journal)
  }
}

proof fn stays_faithful(
  built: Built,
  station: Station,
  earlier: Journal,
  later: Journal,
  files: Files,
) {
  require is_faithful(built, station, earlier, files), later.entries.starts_with(earlier.entries)

  claim is_faithful(built, station, later, files)

  Recipe { deliveries, notes, revisions, preferences, .. } = built.recipe
  prove deliveries.map(number => source_of(number, station, earlier, files))
    == deliveries.map(number => source_of(number, station, later, files))
  prove notes.map(number => note_of(number, earlier)) == notes.map(number => note_of(number, later))
  prove revisions.map(number => revision_of(number, earlier))
    == revisions.map(number => revision_of(number, later))
  prove preferences.map(number => preference_of(number, earlier))
    == preferences.map(number => preference_of(number, later))
}

proof fn agree_so_far(
  a: [Built],
  b: [Built],
  count: Int,
  station: Station,
  journal: Journal,
  files: Files,
) {
  require a.map(built => built.recipe) == b.map(built => built.recipe), 0 <= count <= a.size
  require are_chained(a), are_faithful(a, station, journal, files)
  require are_chained(b), are_faithful(b, station, journal, files)
  decreases count

  claim a[..count] == b[..count]

  if count == 0 { return }
  at = count - 1
  agree_so_far(a, b, at, station, journal, files)
}
