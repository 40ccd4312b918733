// What the commands print.
import csv
import io
import printf
import ./catalog { Catalog }
import ./journal { Entry }
import ./series { Point }
import ./station { Station }
import ./store { Store }
import ./times { Period }

// Prints a row for each preferred height. A gap has no rows.
pub fn query(opened: Store, period: Period) {
  catalog = opened.catalog
  offsets = catalog.journal.offsets()
  io.with_stdout(print => {
    print("time,height_mm,gauge,file,delivery,line,reading_mm,offset_mm,offset_entry\n")
    opened.each_sample(period, sample => print(point_row(Point(sample, offsets), catalog)))
  })
}

fn point_row(point: Point, catalog: Catalog) -> Text {
  sample = point.sample
  csv_row([
    times.format(sample.reading.time),
    "{point.height}",
    catalog.station.names[sample.gauge],
    catalog.journal.delivery(sample.delivery).name,
    "{sample.delivery}",
    "{sample.reading.line}",
    "{sample.reading.height}",
    "{point.correction?.offset.mm else 0}",
    if point.correction is some(it) { "{it.entry}" } else { "" },
  ])
}

fn csv_row(cells: [Text]) -> Text {
  var row = ""
  csv.add_exact_row(edit row, cells, ',', :lf)
  row
}

pub fn log(catalog: Catalog) -> Text {
  station = catalog.station
  var text = "gauges {station.names.join(", ")}; step {station.step} s, "
    + "stuck {station.stuck_readings}, spike {station.spike_mm} mm, "
    + "settle {station.settle_readings}\n"
  withdrawn = catalog.journal.withdrawn()
  for index, entry in catalog.journal.entries {
    status = if withdrawn.has(index + 1) { "(withdrawn) " } else { "" }
    text.add("{index + 1}: {status}{describe(entry, station)}\n")
  }

  text
}

fn describe(entry: Entry, station: Station) -> Text {
  printf.replace_control_chars(match entry {
    :delivery(it) => "{station.names[it.gauge]} by {it.medium.name}, {it.name}, "
      + "kept as sealed/{store.sealed_name(it.digest)}"
    :offset(it) => "{station.names[it.gauge]} offset {it.mm} mm from {times.format(it.from)}"
    :note(it) => "{station.names[it.gauge]} bad {describe_period(it.period)}: {it.reason}"
    :withdrawal(number) => "withdraws {number}"
  })
}

fn describe_period(period: Period) -> Text {
  "from {times.format(period.from)} until {times.format(period.until)}"
}
