// The tests in this folder run the real main on a simulated machine, with a store in the folder s.
// This file has what several of them share.
import codec
import file_details
import io
import sha256
import server/scenarios { read_file_bytes, run_command, write_file }
import ../catalog
import ../journal { Medium }
import ../main
import ../model { time_text }
import ../times

// Starting points

pub fn with_no_store(scene: fn()) { scenarios.run(main.main, autostart: false, scene) }

// The store reads hourly, and this crosses midnight.
pub const radar = "time,height_mm\n2027-01-01T22:00:00Z,100\n2027-01-01T23:00:00Z,110\n"
  + "2027-01-02T00:00:00Z,120\n"

pub fn with_store(scene: fn()) {
  scenarios.run(main.main, autostart: false, files: [("in/radar.csv", radar)], () => {
    expect output("init radar pressure float --step 3600 --stuck 3 --settle 2") == ""
    scene()
  })
}

pub fn with_one_delivery(scene: fn()) {
  with_store(() => {
    _ = output("deliver radar radio in/radar.csv")
    write_file("card.csv", "2027-01-01T23:00:00Z,111\n")
    scene()
  })
}

// Commands

// Runs a command on the store, which has to succeed.
pub fn output(command: Str) -> Text {
  result = run_command("s {command}")
  expect (result.exit_code, result.stderr) == (0, "")
  result.stdout
}

// Runs a command on the store, which has to fail, and returns its message.
pub fn refusal(command: Str) -> Text {
  result = run_command("s {command}")
  expect (result.exit_code, result.stdout) == (1, "")
  result.stderr
}

// Returns the second column of a query.
pub fn heights(range: Str = "") -> Text {
  output("query {range}").lines()[1..].map(row => "{row.split(',').get(1) else "?"}").join(" ")
}

// Delivers GAUGE.csv, which has a header and then a height for each of the store's steps from 06:00
// on 2027-01-08. A step whose height is _ has a blank one.
pub fn deliver_heights(gauge: Str, medium: Medium, levels: Str) -> Text {
  start = times.parse("2027-01-08T06:00:00Z") else panic("it's a time")
  step = saved_catalog().station.step
  var file = "time,height_mm\n"
  for at, level in levels.words().list() {
    file.add("{time_text(start + at * step)},{level.trim_prefix("_")}\n")
  }

  write_file("{gauge}.csv", file)
  output("deliver {gauge} {medium.name} {gauge}.csv")
}

pub const mark_eleven = "mark radar --from 2027-01-01T23:00:00Z --until 2027-01-02 --why weed"

pub const prefer_eleven = "prefer float --from 2027-01-01T23:00:00Z --until 2027-01-02 --why storm"

pub table Action | arguments: Str {
  deliver        | "s deliver radar card card.csv"
  redeliver      | "s deliver radar radio in/radar.csv"
  offset         | "s offset radar 5 --from 2027-01-01"
  tolerance      | "s tolerance 20 --from 2027-01-01"
  mark           | "s {mark_eleven}"
  prefer         | "s {prefer_eleven}"
  withdraw       | "s withdraw 1"
  rebuild        | "s rebuild"
  query          | "s query"
}

// What the commands print

pub const columns = "time,height_mm,gauge,file,delivery,line,reading_mm,offset_mm,offset_entry\n"

pub const dispute_columns = "first,last,times,outvoted,spread_mm\n"

pub const all_is_well = "every sealed file is intact, and the series is what a full rebuild gives\n"

pub const has_damage = "tide: the file has damaged lines. To use the rest, add --skip-damaged\n"

pub const no_end = "the line has no end, so the file may be cut off\n"

pub const set_back = "has different heights, so the logger's clock may have been set back\n"

// A card that was cut off

pub const whole_radio = "time,height_mm\n2027-01-08T06:00:00Z,262\n2027-01-08T06:01:00Z,259\n"
  + "2027-01-08T06:02:00Z,256\n2027-01-08T06:03:00Z,253\n"

pub const cut_card = whole_radio.trim_suffix("3\n")

// Returns what explain says of the time at which the card was cut off.
pub fn copies_at_cut() -> Text {
  output("explain 2027-01-08T06:03:00Z").lines()[1..].join(" ")
}

// The simulated disk

pub fn sealed(contents: Str) -> Text { "sealed/{codec.hex(sha256.sha256(contents))}.csv" }

pub fn saved_catalog() -> catalog.Catalog {
  catalog.decode(read_file_bytes("s/catalog") else panic("no catalog")) else panic("bad catalog")
}

pub fn files_below(folder: Str) -> List<Text> {
  scenarios.main_host().edit_disk(disk => disk.files.keys().filter(it => it.starts_with(folder)))
}

pub fn move(from: Path, to: Path) {
  scenarios.main_host().run_function(() => io.rename(from, to) catch e { panic("{e}") })
}

pub fn link(at: Path, target: Path) {
  scenarios.main_host().run_function(() => {
    io.remove(at) catch e { panic("{e}") }
    file_details.make_symlink(target, at) catch e { panic("{e}") }
  })
}
