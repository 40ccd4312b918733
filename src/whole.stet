// Proves that the blocks, put end to end, are the series that the rules give for all that's in
// force. So nothing is lost by dividing time into days, or by giving each day only its recipe.
import ./blocks { Sample }
import ./journal { Journal, Medium, Preference, are_rising }
import ./plan { Recipe }
import ./quality
import ./readings
import ./rebuild { Built, Files }
import ./rules { Evidence }
import ./schedule { Parameter }
import ./selection { Selector }
import ./station { Gauge, Station, Step }
import ./times { Day }

part proofs/whole

spec fn deliveries_by(medium: Medium, journal: Journal) -> List<Int> {
  range_list(1, journal.entries.size + 1)
    .filter(number => journal.delivery_in_force(number)?.medium == medium)
}

spec fn notes_in_force(journal: Journal) -> List<Int> {
  range_list(1, journal.entries.size + 1)
    .filter(number => journal.note_in_force(number) is not none)
}

spec fn preferences_in_force(journal: Journal) -> List<Int> {
  range_list(1, journal.entries.size + 1)
    .filter(number => journal.preference_in_force(number) is not none)
}

// All that's in force. The cards come last, so they beat the radio.
pub spec fn everything(station: Station, journal: Journal, files: Files) -> Evidence {
  deliveries = deliveries_by(:radio, journal) + deliveries_by(:card, journal)
  rebuild.evidence_of(
    deliveries,
    notes_in_force(journal),
    journal.revisions_in_force(),
    preferences_in_force(journal),
    station,
    journal,
    files,
  )
}

// Each delivery's spans hold all of its file's readings.
pub spec fn spans_are_true(station: Station, journal: Journal, files: Files) -> Bool {
  every number: Int {
    if journal.delivery_in_force(number) is some(delivery) {
      readings.are_within(
        rebuild.source_of(number, station, journal, files).readings,
        delivery.spans,
      )
    }
  }
}

const first_day = times.earliest / times.day_seconds
const end_day = (times.latest + 1) / times.day_seconds

// The blocks' contents, end to end, are the series from the first day of the calendar to the last.
// Their disputes are all the disputes, too.
pub spec fn is_the_series(
  index: [Built],
  station: Station,
  journal: Journal,
  files: Files,
) -> Bool {
  opaque

  from = rules.first_slot(first_day, station.step)
  until = rules.first_slot(end_day, station.step)
  index.flat_map(built => rebuild.contents(built, station, journal, files))
      == everything(station, journal, files).series(Selector {}, from, until)
    and index.flat_map(built => rebuild.disputes_in(built, station, journal, files))
      == everything(station, journal, files).disputes(from, until)
}

// The requirements are what `rebuild.refresh` claims of its result, and the truth of the spans.
pub proof fn blocks_hold_the_series(
  index: [Built],
  station: Station,
  journal: Journal,
  files: Files,
) {
  require plan.is_plan(index.map(built => built.recipe), station, journal)
  require rebuild.are_chained(index), rebuild.are_faithful(index, station, journal, files)
  require spans_are_true(station, journal, files)

  claim is_the_series(index, station, journal, files)

  hold_until(index, index.size, end_day, station, journal, files)
}

// Recording a preference and withdrawing it leaves all that the series is worked out from.
pub proof fn withdrawing_undoes_a_preference(
  earlier: Journal,
  later: Journal,
  preference: Preference,
  station: Station,
  files: Files,
) {
  require later.entries
    == earlier.entries + [:preference(preference), :withdrawal(earlier.entries.size + 1)]

  claim everything(station, later, files) == everything(station, earlier, files)

  same_revisions(earlier, later, earlier.entries.size)
  lists_are_complete(earlier)
  lists_are_complete(later)
  same_numbers(deliveries_by(:radio, earlier), deliveries_by(:radio, later))
  same_numbers(deliveries_by(:card, earlier), deliveries_by(:card, later))
  same_numbers(notes_in_force(earlier), notes_in_force(later))
  same_numbers(preferences_in_force(earlier), preferences_in_force(later))
  prove later.revisions_in_force() == earlier.revisions_in_force()
  (now, was) = (everything(station, later, files), everything(station, earlier, files))
  prove now.sources == was.sources
  prove now.notes == was.notes
  prove now.preferences == was.preferences
}
