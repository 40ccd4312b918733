// Reads a delivered file, which has a line of `time,height_mm` for each reading of one gauge.
import ./station { Millimeters, Step }
import ./times { Period, Second }

pub data Reading { time: Second, height: Millimeters, line: Int }

pub table Flaw | message: Str {
  no_comma     | "expected a time, a comma and a height"
  bad_time     | "expected a time such as 2027-01-08T06:30:00Z"
  off_step     | "the time falls between the station's steps"
  bad_height   | "expected a height in whole millimeters"
}

pub data DamagedLine { line: Int, flaw: Flaw }

pub data Parsed {
  readings: List<Reading>,  // In order of time, and then of line.
  damaged: List<DamagedLine>,
}

const header = "time,height_mm"
const byte_order_mark = "\u{feff}"

// A sealed file is parsed again at each rebuild, so a change here changes what old files say.
pub fn parse(file: [u8], step: Step) -> Parsed {
  var readings = List<Reading>(), damaged = List<DamagedLine>(), line = 0
  for untrimmed in (file.strip_prefix(byte_order_mark) else file).split('\n') {
    line += 1
    text = untrimmed.trim()
    if text.is_empty() or text.starts_with("#") or text == header.bytes { continue }
    reading = parse_line(text, line, step) catch flaw {
      damaged.push(DamagedLine { line, flaw })
      continue
    }

    if reading is some(found) { readings.push(found) }
  }

  readings.sort_by_int(reading => reading.time)
  Parsed { readings, damaged }
}

// Returns none if the height is blank, which is how a logger says that it took no reading.
fn parse_line(text: [u8], line: Int, step: Step) -> Reading? {
  (time_text, some(height_text)) = text.cut(',') else fail Flaw.no_comma
  time = times.parse(time_text.trim()) else fail Flaw.bad_time
  if time % step != 0 { fail Flaw.off_step }
  if height_text.is_empty() { return none }
  number = height_text.trim().to_int() else fail Flaw.bad_height
  Reading { time, height: Millimeters.of(number) else fail Flaw.bad_height, line }
}

// Returns periods that hold all of these readings, which are in order of time. A silence of more
// than a day begins a new period, so each day that a period touches has a reading.
pub fn spans(readings: [Reading]) -> List<Period> {
  var found = List<Period>()
  for reading in readings {
    if edit found.last() is some(span) and reading.time < span.until + times.day_seconds {
      span.until = reading.time + 1
    } else {
      found.push(Period { from: reading.time, until: reading.time + 1 })
    }
  }

  found
}
