// What the commands print.
import printf
import ./catalog { Catalog }
import ./journal { Entry }
import ./station { Station }
import ./store
import ./times { Period }

pub fn log(catalog: Catalog) -> Text {
  station = catalog.station
  var text = "gauges {station.names.join(", ")}; step {station.step} s, "
    + "stuck {station.stuck_readings}, spike {station.spike_mm} mm, "
    + "settle {station.settle_readings}\n"
  withdrawn = catalog.journal.withdrawn()
  for index, entry in catalog.journal.entries {
    status = if withdrawn.has(index + 1) { "(withdrawn) " } else { "" }
    text.add("{index + 1}: {status}{describe(entry, station)}\n")
  }

  text
}

fn describe(entry: Entry, station: Station) -> Text {
  printf.replace_control_chars(match entry {
    :delivery(it) => "{station.names[it.gauge]} by {it.medium.name}, {it.name}, "
      + "kept as sealed/{store.sealed_name(it.digest)}"
    :offset(it) => "{station.names[it.gauge]} offset {it.mm} mm from {times.format(it.from)}"
    :note(it) => "{station.names[it.gauge]} bad {describe_period(it.period)}: {it.reason}"
    :withdrawal(number) => "withdraws {number}"
  })
}

fn describe_period(period: Period) -> Text {
  "from {times.format(period.from)} until {times.format(period.until)}"
}
