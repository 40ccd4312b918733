// What the commands print.
import csv
import io
import printf
import ./blocks { Candidate, Sample }
import ./catalog { Catalog }
import ./episodes { Episodes }
import ./excerpts { Excerpt }
import ./journal { Entry }
import ./series { Point, Stretch }
import ./station { Gauge, Station, ranks }
import ./store { Store }
import ./times { Period, Second }

// Prints a row for each chosen height. A gap has no rows.
pub fn query(excerpt: Excerpt) {
  catalog = excerpt.catalog
  schedule = catalog.journal.schedule()
  io.with_stdout(print => {
    print("time,height_mm,gauge,file,delivery,line,reading_mm,offset_mm,offset_entry\n")
    excerpt.each_sample(sample => print(point_row(Point(sample, schedule), catalog)))
  })
}

fn point_row(point: Point, catalog: Catalog) -> Text {
  sample = point.sample
  csv_row([
    times.format(sample.reading.time),
    "{point.height}",
    catalog.station.names[sample.gauge],
    catalog.journal.delivery(sample.delivery).name,
    "{sample.delivery}",
    "{sample.reading.line}",
    "{sample.reading.height}",
    "{point.correction?.mm else 0}",
    if point.correction is some(it) { "{it.entry}" } else { "" },
  ])
}

// Covers the period from its first height to its last. A gap is a row with no gauge.
pub fn sources(excerpt: Excerpt) -> Text {
  station = excerpt.catalog.station
  var stretches = List<Stretch>()
  excerpt.each_sample(sample => series.extend_stretches(edit stretches, sample, station.step))
  var text = "first,last,steps,gauge\n"
  for stretch in stretches {
    text.add(csv_row([
      times.format(stretch.first),
      times.format(stretch.last),
      "{(stretch.last - stretch.first) / station.step + 1}",
      if stretch.gauge is some(gauge) { station.names[gauge] } else { "" },
    ]))
  }

  text
}

// A row of undecided times has no gauge.
pub fn disputes(excerpt: Excerpt) -> Text {
  station = excerpt.catalog.station
  var episodes = Episodes()
  excerpt.each_dispute(dispute => episodes.add(dispute, station))
  var text = "first,last,times,outvoted,spread_mm\n"
  for episode in episodes.all {
    text.add(csv_row([
      times.format(episode.first),
      times.format(episode.last),
      "{episode.times}",
      if episode.outvoted is some(gauge) { station.names[gauge] } else { "" },
      "{episode.spread}",
    ]))
  }

  text
}

// Has a row for each copy of each gauge's reading.
pub fn explain(opened: Store, time: Second) -> Text {
  proved require time % opened.catalog.station.step == 0

  Catalog { station, journal, .. } = opened.catalog
  period = Period { from: time, until: time + station.step }
  excerpt = Excerpt(opened, period)
  var chosen: Sample? = none, outvoted: Gauge? = none
  excerpt.each_sample(sample => chosen = sample)
  excerpt.each_dispute(dispute => outvoted = dispute.outvoted)
  delivered = opened.sources_for(times.day_of(time))
  notes = journal.notes()
  var text = "gauge,file,delivery,line,reading_mm,status\n"
  for gauge in ranks {
    candidate =
      blocks.candidates(station, period, gauge, delivered, notes.values())[0] else continue
    for source in delivered {
      if source.gauge != gauge { continue }
      for reading in source.readings_in(period) {
        sample = Sample { delivery: source.delivery, gauge, reading }
        text.add(csv_row([
          station.names[gauge],
          journal.delivery(source.delivery).name,
          "{source.delivery}",
          "{reading.line}",
          "{reading.height}",
          if sample == chosen { "chosen" } else { why_not_chosen(sample, candidate, outvoted) },
        ]))
      }
    }
  }

  text
}

fn why_not_chosen(sample: Sample, candidate: Candidate, outvoted: Gauge?) -> Text {
  if sample != candidate.sample { return "superseded" }
  if candidate.is_marked { return "marked bad" }
  match candidate.quality {
    :good => if outvoted == sample.gauge { "outvoted" } else { "usable" }
    :stuck => "stuck"
    :spike => "spike"
  }
}

fn csv_row(cells: [Text]) -> Text {
  var row = ""
  csv.add_exact_row(edit row, cells, ',', :lf)
  row
}

pub fn log(catalog: Catalog) -> Text {
  station = catalog.station
  var text = "gauges {station.names.join(", ")}; step {station.step} s, "
    + "stuck {station.stuck_readings}, spike {station.spike_mm} mm, "
    + "settle {station.settle_readings}\n"
  withdrawn = catalog.journal.withdrawn()
  for index, entry in catalog.journal.entries {
    status = if withdrawn.has(index + 1) { "(withdrawn) " } else { "" }
    text.add("{index + 1}: {status}{describe(entry, station)}\n")
  }

  text
}

fn describe(entry: Entry, station: Station) -> Text {
  printf.replace_control_chars(match entry {
    :delivery(it) => "{station.names[it.gauge]} by {it.medium.name}, {it.name}, "
      + "kept as sealed/{store.sealed_name(it.digest)}"
    :offset(it) => "{station.names[it.gauge]} offset {it.mm} mm from {times.format(it.from)}"
    :tolerance(it) => "tolerance {it.mm} mm from {times.format(it.from)}"
    :note(it) => "{station.names[it.gauge]} bad {describe_period(it.period)}: {it.reason}"
    :preference(it) =>
      "{station.names[it.gauge]} preferred {describe_period(it.period)}: {it.reason}"
    :withdrawal(number) => "withdraws {number}"
  })
}

fn describe_period(period: Period) -> Text {
  "from {times.format(period.from)} until {times.format(period.until)}"
}
