// The command line.
import cli
import time
import ./journal { Medium }
import ./station { Millimeters, SettleReadings, SpikeHeight, Step, ToleranceHeight }
import ./times { Period, Second }

// Keeps three tide gauges' files intact in the folder STORE, and derives one series from them.
pub data Options { store: cli.File, command: Command }

pub type Command =
  | init(best: Name, second: Name, third: Name, Settings)  // make a store for three gauges
  | deliver(gauge: Text, medium: Medium, file: cli.File, Deliver)  // seal a radio or card file
  | offset(gauge: Text, mm: Millimeters, Start)  // correct a gauge's heights, until its next offset
  | tolerance(mm: ToleranceHeight, Start)  // set how far two gauges may differ and still agree
  | mark(gauge: Text, Mark)  // mark a period of a gauge's readings as bad
  | prefer(gauge: Text, Prefer)  // make a gauge the best for a period
  | withdraw(entries: Numbers)  // stop using mistaken entries, by their numbers in the log
  | query(Range)  // print each preferred height as CSV, with its gauge, file and correction
  | sources(Range)  // print the stretches that each gauge supplied, and the gaps between them
  | disputes(Range)  // print when the gauges disagreed, and which was outvoted
  | explain(time: When)  // print every reading for one time, and why it was or wasn't chosen
  | log  // list all that has been recorded
  | verify  // check the sealed files, and that the series is what a full rebuild would give
  | rebuild  // build every block again from the sealed files

pub type Name = Text where not it.is_blank(), "can't be blank"
pub type Numbers = List<Int> where it.size > 0

pub data Settings {
  step: Step = 60,  // the seconds between readings
  // this many equal readings in a row are stuck (by default half an hour's, or 30 if that's more)
  stuck: Int?,
  spike: SpikeHeight = 300,     // a spike stands out by more than this many millimeters
  settle: SettleReadings = 30,  // return to a better gauge after this many good readings in a row
}

pub data Deliver {
  skip_damaged: Bool,  // seal the file even if it has damaged lines, and use the rest
}

pub data Start {
  from: When,  // the first time that it applies to
}

// Mark and Prefer take the same options. Each has its own type only because the comment on a field
// is its help, and a keeper is told what the period means for that command.

pub data Mark {
  from: When,   // the first bad time
  until: When,  // the first time that isn't bad
  why: Text,    // what was wrong
} where is_period(from, until), "--until has to be after --from"

pub data Prefer {
  from: When,   // the first time that the gauge is preferred
  until: When,  // the first time that it isn't
  why: Text,    // why it's the best then
} where is_period(from, until), "--until has to be after --from"

pub data Range {
  from: When?,   // the first time to include
  until: When?,  // the first time to leave out
} where is_period(from, until), "--until has to be after --from"

// An end that's left out is never wrong.
fn is_period(from: When?, until: When?) -> Bool {
  not (from is some(first) and until is some(end) and end.second <= first.second)
}

// An end that's left out is that of the calendar.
pub fn period(from: When?, until: When?) -> Period {
  Period { from: from?.second else times.earliest, until: until?.second else times.latest + 1 }
}

// A time, or a date that stands for its first second in UTC.
pub data When { second: Second }

pub When is Shown {
  fn text(self) -> Text { times.format(@second) }
}

pub When is FromText {
  misfit = "must be a date or a time, such as 2027-01-08 or 2027-01-08T06:30:00Z"

  fn read(text: Str) -> When? {
    if time.Date.parse(text) is some(date) {
      return When { second: times.whole_day(date.day_number()).from }
    }

    When { second: try times.parse(text) }
  }
}

pub Options is cli.Cli { store as "STORE", command as "COMMAND" }
Settings is cli.Cli { step as "--step SECONDS", spike as "--spike MM" }
