// Delivering a file, whether it is whole, damaged, cut off or from a logger with a fault.
import server/scenarios { CommandResult, read_file, run_command, write_file }
import ./helpers {
  all_is_well, columns, copies_at_cut, cut_card, deliver_heights, has_damage, heights, no_end,
  output, radar, refusal, sealed, set_back, whole_radio, with_no_store, with_store,
}

test "a delivery is sealed unchanged, and logged once" with scenarios {
  with_store(() => {
    expect output("deliver radar radio in/radar.csv") == "recorded as entry 1; rebuilt 2 blocks\n"
    expect output("deliver radar radio in/radar.csv")
      == "already recorded as entry 1; rebuilt 0 blocks\n"
    expect read_file("s/{sealed(radar)}") == radar
    expect output("log")
      == "gauges radar, pressure, float; step 3600 s, stuck 3, spike 300 mm, settle 2\n"
        + "1: radar by radio, radar.csv, kept as {sealed(radar)}\n"
  })
}

test "a file with damaged lines is only sealed on request, and then with its damage"
    with scenarios {
  with_store(() => {
    noisy = radar + "2027-01-02T01:00:00Z,1#0\r\n"
    write_file("noisy.csv", noisy)
    complaint = "noisy.csv:5: expected a height in whole millimeters\n"
    expect refusal("deliver radar radio noisy.csv") == complaint + has_damage
    expect read_file("s/{sealed(noisy)}") is none
    result = run_command("s deliver radar radio noisy.csv --skip-damaged")
    expect (result.exit_code, result.stderr) == (0, complaint)
    expect read_file("s/{sealed(noisy)}") == noisy
  })
}

test "a card beats the radio even if it comes first, and each height is traced" with scenarios {
  with_store(() => {
    write_file("card, 7.csv", "2027-01-01T23:00:00Z,111\n")
    expect output("query") == columns
    _ = output("deliver radar card 'card, 7.csv'")
    _ = output("deliver radar radio in/radar.csv")
    expect output("query")
      == columns
        + "2027-01-01T22:00:00Z,100,radar,radar.csv,2,2,100,0,\n"
        + "2027-01-01T23:00:00Z,111,radar,\"card, 7.csv\",1,1,111,0,\n"
        + "2027-01-02T00:00:00Z,120,radar,radar.csv,2,4,120,0,\n"
  })
}

test "the first and last days of the calendar can be stored" with scenarios {
  with_store(() => {
    write_file("far.csv", "9999-12-31T23:00:00Z,2\n0000-01-01T00:00:00Z,1\n")
    expect output("deliver float card far.csv") == "recorded as entry 1; rebuilt 2 blocks\n"
    expect heights() == "1 2"
  })
}

test "a card that's cut off is refused, and its last line never beats the radio" with scenarios {
  with_no_store(() => {
    write_file("radio.csv", whole_radio)
    write_file("card.csv", cut_card)
    _ = output("init radar pressure float")
    _ = output("deliver radar radio radio.csv")
    expect refusal("deliver radar card card.csv") == "card.csv:5: {no_end}{has_damage}"
    expect read_file("s/{sealed(cut_card)}") is none

    expect run_command("s deliver radar card card.csv --skip-damaged") == CommandResult {
      exit_code: 0,
      stdout: "recorded as entry 2; rebuilt 1 block\n",
      stderr: "card.csv:5: {no_end}",
    }

    expect read_file("s/{sealed(cut_card)}") == cut_card

    // White space after the last line end isn't a sign of a cut.
    write_file(
      "crlf.csv",
      "time,height_mm\r\n2027-01-08T06:03:00Z,251\r\n2027-01-08T06:04:00Z,248\r\n  ",
    )
    expect output("deliver pressure card crlf.csv") == "recorded as entry 3; rebuilt 1 block\n"
    expect output("query") == columns + """
      2027-01-08T06:00:00Z,262,radar,card.csv,2,2,262,0,
      2027-01-08T06:01:00Z,259,radar,card.csv,2,3,259,0,
      2027-01-08T06:02:00Z,256,radar,card.csv,2,4,256,0,
      2027-01-08T06:03:00Z,253,radar,radio.csv,1,5,253,0,
      2027-01-08T06:04:00Z,248,pressure,crlf.csv,3,3,248,0,

      """
    expect copies_at_cut() == "radar,radio.csv,1,5,253,chosen pressure,crlf.csv,3,2,251,usable"
    expect output("verify") == all_is_well
  })
}

test "a card whose lines end with CR alone isn't taken for one comment" with scenarios {
  with_store(() => {
    log = output("log")
    write_file("cr.csv", "# logger\r2027-01-08T06:00:00Z,263\r2027-01-08T06:01:00Z,260\r")
    expect refusal("deliver float card cr.csv") == "cr.csv:1: {no_end}{has_damage}"
    expect output("log") == log
  })
}

test "a logger's -9999 isn't published, and the next gauge's heights are" with scenarios {
  with_no_store(() => {
    _ = output("init radar pressure float")
    _ = deliver_heights("radar", :card, "-9999 -9999 -9999 -9999")
    _ = deliver_heights("pressure", :card, "1501 1503 1504 1506")
    expect heights() == "1501 1503 1504 1506"
  })
}

test "a card's -9999 doesn't supersede the radio's copy" with scenarios {
  with_store(() => {
    _ = deliver_heights("radar", :radio, "1 2 3")
    _ = deliver_heights("radar", :card, "11 -9999 13")
    expect heights() == "11 2 13"
    expect output("explain 2027-01-08T07:00:00Z").lines()[1..] == ["radar,radar.csv,1,3,2,chosen"]
  })
}

const repeated_hour =
  "2027-01-08T01:00:00Z,790\n2027-01-08T01:10:00Z,835\n" + "2027-01-08T01:10:00Z,1334\n"

test "a card that repeats an hour is accepted with a warning, and the later line wins"
    with scenarios {
  with_no_store(() => {
    _ = output("init radar pressure float --step 600")
    write_file("card.csv", repeated_hour)
    expect run_command("s deliver radar card card.csv") == CommandResult {
      stdout: "recorded as entry 1; rebuilt 1 block\n",
      stderr: "card.csv: 2027-01-08T01:10:00Z {set_back}",
    }

    expect heights() == "790 1334"
  })
}

test "the warning comes after the damaged lines, and only if the file is accepted" with scenarios {
  with_no_store(() => {
    _ = output("init radar pressure float --step 600")
    write_file("card.csv", repeated_hour + "noise\n")
    damage = "card.csv:4: expected a time, a comma and a height\n"
    expect refusal("deliver radar card card.csv") == damage + has_damage
    for reply in ["recorded as entry 1", "already recorded as entry 1"] {
      result = run_command("s deliver radar card card.csv --skip-damaged")
      expect result.stdout.starts_with(reply)
      expect result.stderr == "{damage}card.csv: 2027-01-08T01:10:00Z {set_back}"
    }

    write_file("s/{sealed(repeated_hour + "noise\n")}", "")
    write_file("card.csv", repeated_hour)
    expect refusal("deliver float card card.csv").starts_with("tide: the sealed file of entry 1")
  })
}

test "a fast station keeps its high water, passes over -9999 and is warned of its clock"
    with scenarios {
  with_no_store(() => {
    too_long = run_command("s init radar pressure float --step 600 --stuck 145")
    expect too_long.exit_code == 2 and too_long.stdout == "" and too_long.stderr.contains("144")
    expect output("init radar pressure float --step 10") == ""
    expect output("log")
      == "gauges radar, pressure, float; step 10 s, stuck 180, spike 300 mm, settle 30\n"

    levels = "1499 1499 {"1500 ".repeat(32)}1499 1499 {"-9999 ".repeat(4)}1498 1497"
    expect deliver_heights("radar", :card, levels) == "recorded as entry 1; rebuilt 1 block\n"
    write_file(
      "pressure.csv",
      """
        time,height_mm
        2027-01-08T06:06:00Z,1501
        2027-01-08T06:06:10Z,1501
        2027-01-08T06:06:20Z,1500
        2027-01-08T06:06:30Z,1500
        2027-01-08T06:06:10Z,1501
        2027-01-08T06:06:20Z,1502
        2027-01-08T06:06:30Z,1499

        """,
    )
    expect run_command("s deliver pressure card pressure.csv") == CommandResult {
      stdout: "recorded as entry 2; rebuilt 1 block\n",
      stderr: "pressure.csv: 2027-01-08T06:06:20Z {set_back}",
    }

    expect output("sources").lines()[1..] == [
      "2027-01-08T06:00:00Z,2027-01-08T06:05:50Z,36,radar",
      "2027-01-08T06:06:00Z,2027-01-08T06:06:30Z,4,pressure",
      "2027-01-08T06:06:40Z,2027-01-08T06:06:50Z,2,radar",
    ]

    expect output("query --from 2027-01-08T06:05:30Z") == columns + """
      2027-01-08T06:05:30Z,1500,radar,radar.csv,1,35,1500,0,
      2027-01-08T06:05:40Z,1499,radar,radar.csv,1,36,1499,0,
      2027-01-08T06:05:50Z,1499,radar,radar.csv,1,37,1499,0,
      2027-01-08T06:06:00Z,1501,pressure,pressure.csv,2,2,1501,0,
      2027-01-08T06:06:10Z,1501,pressure,pressure.csv,2,6,1501,0,
      2027-01-08T06:06:20Z,1502,pressure,pressure.csv,2,7,1502,0,
      2027-01-08T06:06:30Z,1499,pressure,pressure.csv,2,8,1499,0,
      2027-01-08T06:06:40Z,1498,radar,radar.csv,1,42,1498,0,
      2027-01-08T06:06:50Z,1497,radar,radar.csv,1,43,1497,0,

      """
    expect output("explain 2027-01-08T06:06:20Z").lines()[1..]
      == ["pressure,pressure.csv,2,4,1500,superseded", "pressure,pressure.csv,2,7,1502,chosen"]
  })
}
