// The command line.
import cli
import ./journal { Medium }
import ./station { SettleReadings, SpikeHeight, Step, StuckReadings }

// Keeps three tide gauges' files intact in the folder STORE, and derives one series from them.
pub data Options { store: cli.File, command: Command }

pub type Command =
  | init(best: Name, second: Name, third: Name, Settings)  // make a store for three gauges
  | deliver(gauge: Text, medium: Medium, file: cli.File, Deliver)  // seal a radio or card file
  | log  // list all that has been recorded

pub type Name = Text where not it.is_blank(), "can't be blank"

pub data Settings {
  step: Step = 60,              // the seconds between readings
  stuck: StuckReadings = 30,    // this many equal readings in a row are stuck
  spike: SpikeHeight = 300,     // a spike stands out by more than this many millimeters
  settle: SettleReadings = 30,  // return to a better gauge after this many good readings in a row
}

pub data Deliver {
  skip_damaged: Bool,  // seal the file even if it has damaged lines, and use the rest
}

pub Options is cli.Cli { store as "STORE", command as "COMMAND" }
Settings is cli.Cli { step as "--step SECONDS", spike as "--spike MM" }
