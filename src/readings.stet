// Reads a delivered file, which has a line of `time,height_mm` for each reading of one gauge.
import ./station { Millimeters, Step }
import ./times { Period, Second }

part proofs/readings

pub data Reading { time: Second, height: Millimeters, line: Int }

pub table Flaw | message: Str {
  no_comma     | "expected a time, a comma and a height"
  bad_time     | "expected a time such as 2027-01-08T06:30:00Z"
  off_step     | "the time falls between the station's steps"
  bad_height   | "expected a height in whole millimeters"
  no_end       | "the line has no end, so the file may be cut off"
}

// How to read a last line that has no end. A file can't show whether its last number is whole, so
// only old deliveries trust it.
pub type LastLine = trusted | needs_end

// What a logger sends when it has no value, and how to read that. Only old deliveries take it for
// a height.
const no_value_code = -9999
pub type NoValue = height | blank

// The rules for reading a file that have changed over time. Each delivery keeps its own.
pub data Dialect { last_line: LastLine, no_value: NoValue }

// Every new delivery is read by these.
pub const latest_dialect = Dialect { last_line: :needs_end, no_value: :blank }

pub data DamagedLine { line: Int, flaw: Flaw }

pub data Parsed {
  readings: List<Reading>,  // In order of time, and then of line.
  damaged: List<DamagedLine>,
}

const header = "time,height_mm"
const byte_order_mark = "\u{feff}"

// They fall on steps, and are in order of time, and then of line.
pub spec fn are_in_order(readings: [Reading], step: Step) -> Bool {
  (every reading in readings { reading.time % step == 0 }) and every i in 0..readings.size {
    every j in i + 1..readings.size {
      readings[i].time < readings[j].time
        or (readings[i].time == readings[j].time and readings[i].line < readings[j].line)
    }
  }
}

pub spec fn are_within(readings: [Reading], spans: [Period]) -> Bool {
  every reading in readings {
    any span in spans { span.from <= reading.time < span.until }
  }
}

spec fn body_of(file: [u8]) -> [u8] { file.strip_prefix(byte_order_mark) else file }

pub spec fn lines_of(file: [u8]) -> List<[u8]> { body_of(file).parts('\n') }

pub spec fn says(text: [u8], reading: Reading) -> Bool {
  (time_text, some(height_text)) = text.cut(',') else return false
  times.parse(time_text.trim()) == reading.time and height_text.trim().to_int() == reading.height
}

// The line that the reading names gives its time and height, and isn't a comment or the header.
pub spec fn is_in_file(reading: Reading, file: [u8]) -> Bool {
  untrimmed = lines_of(file).get(reading.line - 1) else return false
  text = untrimmed.trim()
  says(text, reading) and not text.starts_with("#") and text != header.bytes
}

// Each line but the last is followed by LF.
spec fn has_end(line: Int, file: [u8]) -> Bool { line < lines_of(file).size }

spec fn is_unfinished(line: Int, file: [u8]) -> Bool {
  text = lines_of(file).get(line - 1) else return false
  not has_end(line, file) and not text.trim().is_empty()
}

spec fn is_no_value(height: Int?, no_value: NoValue) -> Bool {
  no_value is :blank and height == -9999
}

spec fn counts(reading: Reading, file: [u8], step: Step, dialect: Dialect) -> Bool {
  is_in_file(reading, file)
    and reading.time % step == 0
    and (has_end(reading.line, file) or dialect.last_line is :trusted)
    and not is_no_value(reading.height, dialect.no_value)
}

// The line is blank, a comment or the header, or has no value after its comma.
spec fn has_no_height(untrimmed: [u8], no_value: NoValue) -> Bool {
  text = untrimmed.trim()
  text.is_empty()
    or text.starts_with("#")
    or text == header.bytes
    or (text.cut(',').1 is some(rest)
      and (rest.is_empty() or is_no_value(rest.trim().to_int(), no_value)))
}

// No height on these first lines was dropped without a word.
spec fn accounts_for(
  file: [u8],
  no_value: NoValue,
  lines: Int,
  readings: [Reading],
  damaged: [DamagedLine],
) -> Bool {
  every at, text in lines_of(file) {
    at >= lines
      or has_no_height(text, no_value)
      or (any reading in readings { reading.line == at + 1 })
      or any it in damaged { it.line == at + 1 }
  }
}

spec fn are_reported_once(damaged: [DamagedLine]) -> Bool {
  every i in 0..damaged.size {
    every j in i + 1..damaged.size { damaged[i].line < damaged[j].line }
  }
}

// A sealed file is parsed again at each rebuild, so a change here changes what old files say. A new
// rule has to be recorded with each delivery that follows it, as part of its dialect.
pub fn parse(file: [u8], step: Step, dialect: Dialect) -> Parsed {
  claim are_in_order(result.readings, step)
  claim every reading: Reading {
    result.readings.has(reading) == counts(reading, file, step, dialect)
  }

  claim accounts_for(file, dialect.no_value, lines_of(file).size, result.readings, result.damaged)

  // An unfinished line is reported as that, and no line gets two complaints.
  claim every line: Int {
    result.damaged.has(DamagedLine { line, flaw: :no_end })
      == (dialect.last_line is :needs_end and is_unfinished(line, file))
  }

  claim are_reported_once(result.damaged)

  body = file.strip_prefix(byte_order_mark) else file
  line_count = body.split('\n').count()
  var readings = List<Reading>(), damaged = List<DamagedLine>(), line = 0
  for untrimmed in body.split('\n') {
    invariant 0 <= line <= lines_of(file).size and _rest.remaining() == lines_of(file)[line..]
    invariant every reading: Reading {
      readings.has(reading) == (reading.line <= line and counts(reading, file, step, dialect))
    }

    invariant every i in 0..readings.size {
      every j in i + 1..readings.size { readings[i].line < readings[j].line }
    }

    invariant accounts_for(file, dialect.no_value, line, readings, damaged)
    invariant are_reported_once(damaged) and every it in damaged { it.line <= line }
    invariant every it: Int {
      damaged.has(DamagedLine { line: it, flaw: :no_end })
        == (it <= line and dialect.last_line is :needs_end and is_unfinished(it, file))
    }

    line += 1
    text = untrimmed.trim()
    if text.is_empty() { continue }
    if line == line_count and dialect.last_line is :needs_end {
      damaged.push(DamagedLine { line, flaw: :no_end })
      continue
    }

    if text.starts_with("#") or text == header.bytes { continue }
    reading = parse_line(text, line, step, dialect.no_value) catch flaw {
      damaged.push(DamagedLine { line, flaw })
      continue
    }

    if reading is some(found) { readings.push(found) }
  }

  readings.sort_by_int(reading => reading.time)
  Parsed { readings, damaged }
}

// Wherever a file is cut off, what's left gives no reading that the whole file doesn't have.
pub proof fn cutting_adds_no_reading(file: [u8], size: Size, step: Step) {
  require size <= file.size

  claim every reading in parse(file[..size], step, latest_dialect).readings {
    parse(file, step, latest_dialect).readings.has(reading)
  }

  ended_lines_stay(body_of(file[..size]), body_of(file))
}

// This is for claims. To a proof it's none if `parse` doesn't return, as when memory runs out.
pub fn known(file: [u8], step: Step, dialect: Dialect) -> List<Reading>? {
  claim if result is some(found) { are_in_order(found, step) }

  parse(file, step, dialect).readings
}

// Returns none if the logger says that it took no reading.
fn parse_line(text: [u8], line: Int, step: Step, no_value: NoValue) -> Reading? {
  claim every reading: Reading {
    (succeeds and result == reading)
      == (says(text, reading)
        and reading.time % step == 0
        and reading.line == line
        and not is_no_value(reading.height, no_value))
  }

  (time_text, some(height_text)) = text.cut(',') else fail Flaw.no_comma
  time = times.parse(time_text.trim()) else fail Flaw.bad_time
  if time % step != 0 { fail Flaw.off_step }
  if height_text.is_empty() { return none }
  number = height_text.trim().to_int() else fail Flaw.bad_height
  if number == no_value_code and no_value is :blank { return none }
  Reading { time, height: Millimeters.of(number) else fail Flaw.bad_height, line }
}

// Returns the earliest time that has two different heights. The readings are in order of time.
pub fn first_clash(readings: [Reading]) -> Second? {
  proved require every i in 0..readings.size {
    every j in i + 1..readings.size { readings[i].time <= readings[j].time }
  }

  claim if result is some(time) {
    any a in readings {
      any b in readings { a.time == time and b.time == time and a.height != b.height }
    }
  }

  claim every a in readings {
    every b in readings {
      if a.time == b.time and a.height != b.height { result is some(time) and time <= a.time }
    }
  }

  for at in 1..readings.size {
    invariant every i in 0..min(at, readings.size) {
      every j in 0..min(at, readings.size) {
        if readings[i].time == readings[j].time { readings[i].height == readings[j].height }
      }
    }

    (before, reading) = (readings[at - 1], readings[at])
    if reading.time == before.time and reading.height != before.height { return reading.time }
  }

  none
}

// Returns periods that hold all of these readings, which are in order of time. A silence of more
// than a day begins a new period, so each day that a period touches has a reading.
pub fn spans(readings: [Reading]) -> List<Period> {
  proved require every i in 1..readings.size { readings[i - 1].time <= readings[i].time }
  claim are_within(readings, result)

  var found = List<Period>()
  for at, reading in readings {
    invariant if found.last() is some(span) {
      at > 0 and span.from < span.until and span.until == readings[at - 1].time + 1
    }

    if edit found.last() is some(span) and reading.time < span.until + times.day_seconds {
      span.until = reading.time + 1
    } else {
      found.push(Period { from: reading.time, until: reading.time + 1 })
    }
  }

  found
}
