fn flaw_of(line: Str) -> Flaw? { parse("{line}\n", 60, latest_dialect).damaged.first()?.flaw }

expect flaw_of("1970-01-01T00:01:00Z") == :no_comma
expect flaw_of("1970-02-30T00:01:00Z,5") == :bad_time
expect flaw_of("1970-01-01T00:01:01Z,5") == :off_step
expect flaw_of("1970-01-01T00:01:00Z,5.5") == :bad_height
expect flaw_of("1970-01-01T00:01:00Z,-9999.0") == :bad_height
expect flaw_of("1970-01-01T00:01:00Z,5,6") == :bad_height
expect flaw_of("1970-01-01T00:01:00Z,1000000001") == :bad_height

test "headers, comments and blanks are passed over, and lines keep their numbers" {
  file = "\u{feff}time,height_mm\r\n# card 7\r\n\r\n1970-01-01T00:02:00Z , -12\r\n"
    + "1970-01-01T00:03:00Z, \r\nnoise\r\n1969-12-31T23:59:00Z,+7"
  (ending, last_line) = each(("\n", LastLine.needs_end), ("\n", :trusted), ("", :trusted))
  expect parse(file + ending, 60, Dialect { ..latest_dialect, last_line }) == Parsed {
    readings: [
      Reading { time: -60, height: 7, line: 7 },
      Reading { time: 120, height: -12, line: 4 },
    ],
    damaged: [DamagedLine { line: 6, flaw: :no_comma }],
  }
}

test "what's written reads back, in order of time and then of line" (
  rows: List<(i8, Millimeters)>,
) {
  var file = "", expected = List<Reading>()
  for index, (minute, height) in rows {
    time = Int(minute) * 60
    file.add("{times.format(time)},{height}\n")
    if height != -9999 { expected.push(Reading { time, height, line: index + 1 }) }
  }

  expected.sort_by(reading => (reading.time, reading.line))
  expect parse(file, 60, latest_dialect) == Parsed { readings: expected, damaged: [] }
}

test "-9999 is a blank height however it's spelled, except in an old delivery" {
  time = each("1970-01-01T00:01:00Z", "1970-01-01T00:01:01Z", "noon")
  (code, ending) = (each("-9999", " -9999 ", "-009999"), each("\n", "\r\n", ""))
  expect parse("{time},{code}{ending}", 60, latest_dialect)
    == parse("{time},{ending}", 60, latest_dialect)
  expect parse("1970-01-01T00:01:00Z,{code}\n", 60, Dialect {
    ..latest_dialect,
    no_value: :height,
  }).readings == [Reading { time: 60, height: -9999, line: 1 }]
}

test "no other code is known" {
  height = each(9999, -999, -9998, -10_000, -99_999)
  expect parse("1970-01-01T00:01:00Z,{height}\n", 60, latest_dialect).readings.size == 1
}

test "a last line with no end gets that one complaint, whatever it holds" {
  last = each(
    "1970-01-01T00:01:00Z,5",
    "1970-01-01T00:01:00Z,5 \r",
    "1970-01-01T00:01:00Z,",
    "# end",
    header,
    "noise",
    "noon,5",
    "1970-01-01T00:01:01Z,5",
    "1970-01-01T00:01:00Z,-",
    "\u{0}\u{0}",
  )
  expect parse("\n{last}", 60, latest_dialect)
    == Parsed { readings: [], damaged: [DamagedLine { line: 2, flaw: :no_end }] }
}

test "a last line of white space is passed over" {
  file = each("", byte_order_mark, "# outage\n") + each("", "  ", "\r", " \t\r")
  expect parse(file, 60, latest_dialect) == Parsed { readings: [], damaged: [] }
}

test "a file that's cut anywhere keeps its whole lines, and reports the broken one" (
  heights: [Millimeters?; 3],
) {
  ending = each("\n", "\r\n")
  var lines: List<Text> = [header, "# card 7"]
  for minute, height in heights {
    lines.push("{times.format(minute * 60)},{height.map(it => "{it}") else ""}")
  }

  var before: Text = each("", byte_order_mark), readings = List<Reading>()
  for at, text in lines {
    whole = text + ending
    for size in 1..whole.size {
      parsed = parse(before + whole[..size], 60, latest_dialect)
      expect parsed.readings == readings
      expect parsed.damaged == [DamagedLine { line: at + 1, flaw: :no_end }]
    }

    before += whole
    if at >= 2 and heights[at - 2] is some(height) and height != -9999 {
      readings.push(Reading { time: (at - 2) * 60, height, line: at + 1 })
    }

    expect parse(before, 60, latest_dialect) == Parsed { readings, damaged: [] }
  }
}

test "however a logger ends its lines, its readings all count or the file is reported" (
  heights: List<Millimeters>,
) {
  ending = each("\n", "\r\n", "\r", "\u{c}", "\u{0}", "\u{85}", "\u{2028}", ";", "")
  var file = each("# logger", "\u{feff}#", "\n #", header) + ending
  for minute, height in heights { file.add("{times.format(minute * 60)},{height}{ending}") }
  parsed = parse(file, 60, latest_dialect)
  if ending.ends_with("\n") {
    expect parsed.readings.map(it => it.height) == heights.filter(it => it != -9999)
      and parsed.damaged == []
  } else {
    expect parsed.readings == [] and parsed.damaged.size == 1
  }
}

test "a damaged byte spoils only its own line" (position: u8, new_byte: u8) {
  line = "1970-01-01T00:01:00Z,1234"
  var file = copy "{line}\n1970-01-01T00:02:00Z,77\n".bytes
  file[Int(position) % line.size] = new_byte
  expect parse(file, 60, latest_dialect).readings
    .any(reading => reading.time == 120 and reading.height == 77)
}

test "spans hold every reading, and touch no day without one" (hours: List<i8>) {
  readings = hours.sorted().map(hour => Reading { time: Int(hour) * 3600, height: 0, line: 1 })
  found = spans(readings)
  expect readings.all(reading => found.any(span => span.has(reading.time)))
  for day in -6..6 {
    period = times.whole_day(day)
    expect found.any(span => span.overlaps(period))
      == readings.any(reading => period.has(reading.time))
  }
}
