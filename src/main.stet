// tide STORE COMMAND
//
// Exits with 1 if a command is refused or fails, and with 2 for a wrong command line.
import cli
import io
import system
import ./excerpts { Excerpt }
import ./journal { Delivery, Entry, Medium, Note, Offset, Preference, Tolerance }
import ./options { Command, Options, Range, Settings, period }
import ./quality
import ./readings { Dialect }
import ./reports
import ./station { Gauge, Station, Step }
import ./store { Store }
import ./times { Period, Second }
import ./verification

// These are the only ways to change a store, and each has claims of its own.
claim never uses files except [
  files.read,
  io.Folder.open_to_edit,
  io.Folder.lock,
  store.create,
  Store.seal,
  Store.commit,
]

// Nothing is written under a reader's lock, which another command could share.
claim before Store.seal(_, _) { last store.open(access: :writing) returned _ }
claim before Store.commit(_, _, _) { last store.open(access: :writing) returned _ }

// A delivery is recorded only once the file that was read has been sealed, and with true spans.
// Read as it's recorded, that file never gives a logger's code for no value as a height.
claim before Store.record(opened, entries) {
  every entry in entries {
    if entry is :delivery(delivery) {
      any Store.seal(_, contents) returned digest {
        digest == delivery.digest
          and io.read returned contents
          and readings.known(contents, opened.catalog.station.step, delivery.dialect())
            is some(found)
          and readings.are_within(found, delivery.spans)
          and every reading in found { reading.height != -9999 }
      }
    }
  }
}

// No new delivery trusts a last line that has no end.
claim before Store.record(_, entries) {
  every entry in entries {
    if entry is :delivery(delivery) { delivery.last_line is :needs_end }
  }
}

// In a new store, a reading affects the quality of none that's more than three days away, or 90
// steps. That's how far around a day its block has to read, and a delivery has to rebuild.
claim before store.create(_, made) {
  quality.margin(made) * made.step <= max(3 * 86_400, 90 * made.step)
}

data Refusal { message: Text }

type Reply = text(Text) | heights(Excerpt) | failure(Text)

fn main() -> u8 {
  given = cli.read<Options>("tide") catch e { return cli.report(e) }
  var complaints = List<Text>()
  reply = run(given.store.path(), given.command, edit complaints) catch e {
    :failure(match e {
      cli.Error(wrong) => return cli.report(wrong)
      Refusal(refusal) => refusal.message
      journal.CannotWithdraw(it) => "there's no entry numbered {it.number} that can be withdrawn"
      store.Problem(problem) => "{problem}"
      io.Error(failure) => "{failure}"
    })
  }

  for complaint in complaints { io.print_error(complaint) }
  print_reply(reply) catch e { report_failure("{e}") }
}

// Returns the exit code.
fn print_reply(reply: Reply) -> u8 {
  match reply {
    :text(text) => io.write_stdout(text)
    :heights(excerpt) => reports.query(excerpt)
    :failure(message) => return report_failure(message)
  }

  0
}

fn report_failure(message: Str) -> u8 { io.report(1, "tide: {system.unquoted_line(message)}") }

// The store is locked only in here. Printing waits for a reader, who would keep everyone else out.
fn run(folder: Path, command: Command, edit complaints: List<Text>) -> Reply {
  claim never uses Console
  claim never uses Stdout
  claim never uses Stderr

  // A second look at the path could find another store.
  claim io.Folder.open_to_read.calls.size + io.Folder.open_to_edit.calls.size <= 1

  :text(match command {
    :init(best, second, third, settings) => {
      init(folder, [best, second, third], settings)
      ""
    }
    :deliver(gauge, medium, file, how) =>
      deliver(folder, gauge, medium, file, how.skip_damaged, edit complaints)
    :offset(name, mm, start) => record_for_gauge(folder, name, gauge => {
      :offset(Offset { gauge, from: start.from.second, mm })
    })
    :tolerance(mm, start) =>
      record(store.open(folder, :writing), [:tolerance(Tolerance { from: start.from.second, mm })])
    :mark(name, given) => record_for_gauge(folder, name, gauge => {
      :note(Note { gauge, period: period(given.from, given.until), reason: given.why })
    })
    :prefer(name, given) => record_for_gauge(folder, name, gauge => {
      :preference(Preference { gauge, period: period(given.from, given.until), reason: given.why })
    })
    :withdraw(numbers) => withdraw(folder, numbers)
    :query(range) => return :heights(read_range(folder, range))
    :sources(range) => reports.sources(read_range(folder, range))
    :disputes(range) => reports.disputes(read_range(folder, range))
    :explain(time) => explain(store.open(folder, :reading), time.second)
    :log => reports.log(store.open(folder, :reading).catalog)
    :verify => verify(store.open(folder, :reading), edit complaints)
    :rebuild => rebuilt(store.open(folder, :writing).rebuild())
  })
}

fn init(folder: Path, names: [Text; 3], settings: Settings) {
  step = settings.step
  (smallest, largest) = station.stuck_range(step)
  stuck = settings.stuck else station.default_stuck(step)
  if not (smallest <= stuck <= largest) {
    fail cli.invalid("tide", "--stuck: has to be {smallest} to {largest} with a step of {step} s")
  }

  if Set.of(names).size < names.size { fail Refusal { message: "each gauge needs its own name" } }
  store.create(folder, Station {
    names,
    step,
    stuck_readings: stuck,
    spike_mm: settings.spike,
    settle_readings: settings.settle,
  })
}

fn deliver(
  folder: Path,
  gauge_name: Str,
  medium: Medium,
  file: cli.File,
  skip_damaged: Bool,
  edit complaints: List<Text>,
) -> Text {
  claim before Store.seal(_, sealed) {
    skip_damaged or any readings.parse(text, _, dialect) returned parsed {
      text == sealed and dialect.last_line is :needs_end and parsed.damaged.is_empty()
    }
  }

  contents = io.read(file.path())
  opened = store.open(folder, :writing)
  gauge = find_gauge(opened, gauge_name)
  dialect = readings.latest_dialect
  summary =
    check_file(file, contents, opened.catalog.station.step, dialect, skip_damaged, edit complaints)
  digest = opened.seal(contents)
  delivery = Delivery(gauge, medium, base_name(file), digest, summary.spans, dialect)
  reply = record(opened, [:delivery(delivery)])

  // This comes last, since only a file that was accepted gets the warning.
  if summary.first_clash is some(time) { complaints.push(clock_warning(file, time)) }
  reply
}

// All that a delivery needs from its file's readings. They aren't kept themselves, since they're
// about as large as the file, and the rebuild reads them again.
data Summary { spans: List<Period>, first_clash: Second? }

// Complains of each damaged line, and refuses a file that has any unless they're to be skipped.
fn check_file(
  file: cli.File,
  contents: [u8],
  step: Step,
  dialect: Dialect,
  skip_damaged: Bool,
  edit complaints: List<Text>,
) -> Summary {
  parsed = readings.parse(contents, step, dialect)
  for damaged in parsed.damaged {
    complaints.push("{file.text()}:{damaged.line}: {damaged.flaw.message}")
  }

  if not parsed.damaged.is_empty() and not skip_damaged {
    fail Refusal { message: "the file has damaged lines. To use the rest, add --skip-damaged" }
  }

  Summary {
    spans: readings.spans(parsed.readings),
    first_clash: readings.first_clash(parsed.readings),
  }
}

fn base_name(file: cli.File) -> Text {
  file.text().split('/').last() else panic("a split has at least one part")
}

fn clock_warning(file: cli.File, time: Second) -> Text {
  "{file.text()}: {times.format(time)} has different heights, "
    + "so the logger's clock may have been set back"
}

// Several can go at once, since withdrawing one lost file may rebuild a block that needs another.
fn withdraw(folder: Path, numbers: [Int]) -> Text {
  record(store.open(folder, :writing), numbers.map(number => Entry.withdrawal(number)))
}

// Only the store knows which gauge has the name, so the entry is made once that's open.
fn record_for_gauge(folder: Path, gauge_name: Str, entry_for: fn(Gauge) -> Entry) -> Text {
  opened = store.open(folder, :writing)
  gauge = find_gauge(opened, gauge_name)
  record(opened, [entry_for(gauge)])
}

fn record(take opened: Store, entries: [Entry]) -> Text {
  outcome = opened.record(entries)
  lines = outcome.recorded.map(it => {
    if it.is_new {
      "recorded as entry {it.number}"
    } else {
      "already recorded as entry {it.number}"
    }
  })

  "{lines.join(", ")}; {rebuilt(outcome.rebuilt)}"
}

fn rebuilt(count: Int) -> Text { "rebuilt {count.with_noun("block", "blocks")}\n" }

fn read_range(folder: Path, range: Range) -> Excerpt {
  Excerpt(store.open(folder, :reading), period(range.from, range.until))
}

fn explain(opened: Store, time: Second) -> Text {
  if time % opened.catalog.station.step != 0 {
    fail Refusal { message: readings.Flaw.off_step.message }
  }

  reports.explain(opened, time)
}

fn verify(opened: Store, edit complaints: List<Text>) -> Text {
  problems = verification.find_problems(opened)
  for problem in problems { complaints.push("{problem}") }
  if not problems.is_empty() {
    fail Refusal { message: "found {problems.size.with_noun("problem", "problems")}" }
  }

  "every sealed file is intact, and the series is what a full rebuild gives\n"
}

fn find_gauge(opened: Store, name: Str) -> Gauge {
  names = opened.catalog.station.names
  names.find_where(it => it == name)
    else fail Refusal { message: "there's no gauge {name}. The gauges are {names.join(", ")}" }
}
