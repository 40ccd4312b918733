// These tests run the real main on a simulated machine.
import server/scenarios { CommandResult, read_file, run_command, write_file }
import ./scenes/helpers {
  columns, deliver_heights, dispute_columns, heights, mark_eleven, output, prefer_eleven, radar,
  refusal, sealed, with_no_store, with_store,
}

test "mistakes are refused" with scenarios {
  with_store(() => {
    expect refusal("deliver sonar radio in/radar.csv")
      == "tide: there's no gauge sonar. The gauges are radar, pressure, float\n"
    expect refusal("deliver radar radio nothing") == "tide: \"nothing\": no such file or folder\n"
    expect run_command("t log") == CommandResult {
      exit_code: 1,
      stderr: "tide: there's no store there. Make one with init\n",
    }

    expect run_command("t init a b a").stderr == "tide: each gauge needs its own name\n"
    for wrong in ["t init a b c --step 7", "t init a b c --stuck 1", "s deliver radar post x"] {
      expect run_command(wrong).exit_code == 2
    }
  })
}

const samples = embed "../examples/"

test "the sample files give the series, the dispute and the storm that README.md shows"
    with scenarios {
  with_no_store(() => {
    for (name, contents) in samples { write_file(name, contents) }
    _ = output("init radar pressure float --step 600 --stuck 4 --settle 3")
    for gauge in ["radar", "pressure", "float"] {
      _ = output("deliver {gauge} radio {gauge}-radio.csv")
    }

    _ = output("offset pressure -42 --from 2027-01-01")
    _ = output("mark radar --from 2027-01-08T07:30:00Z --until 2027-01-09 --why 'boat under it'")
    _ = output("deliver radar card radar-card.csv")
    expect output("query") == columns + """
      2027-01-08T06:00:00Z,1510,radar,radar-card.csv,6,2,1510,0,
      2027-01-08T06:10:00Z,1562,radar,radar-card.csv,6,3,1562,0,
      2027-01-08T06:20:00Z,1611,pressure,pressure-radio.csv,2,4,1653,-42,4
      2027-01-08T06:30:00Z,1657,pressure,pressure-radio.csv,2,5,1699,-42,4
      2027-01-08T06:40:00Z,1700,pressure,pressure-radio.csv,2,6,1742,-42,4
      2027-01-08T06:50:00Z,1739,radar,radar-card.csv,6,7,1739,0,
      2027-01-08T07:00:00Z,1774,radar,radar-card.csv,6,8,1774,0,
      2027-01-08T07:10:00Z,1805,radar,radar-card.csv,6,9,1805,0,
      2027-01-08T07:20:00Z,1831,radar,radar-card.csv,6,10,1831,0,

      """
    for gauge in ["radar", "pressure", "float"] {
      _ = output("deliver {gauge} radio {gauge}-next-day.csv")
    }

    _ = output("tolerance 30 --from 2027-01-01")
    expect output("disputes")
      == dispute_columns + "2027-01-09T06:40:00Z,2027-01-09T07:20:00Z,5,radar,911\n"
    _ = output("mark radar --from 2027-01-09T06:40:00Z --until 2027-01-09T07:30:00Z --why boat")
    expect output("disputes") == dispute_columns
    _ = output("prefer float --from 2027-01-09T06:20:00Z --until 2027-01-09T07:50:00Z --why storm")
    expect output("sources --from 2027-01-09") == """
      first,last,steps,gauge
      2027-01-09T06:00:00Z,2027-01-09T06:10:00Z,2,radar
      2027-01-09T06:20:00Z,2027-01-09T07:40:00Z,9,float
      2027-01-09T07:50:00Z,2027-01-09T08:00:00Z,2,radar

      """
  })
}

test "a query includes --from, and leaves out --until" with scenarios {
  with_store(() => {
    _ = output("deliver radar radio in/radar.csv")
    expect heights("--from 2027-01-02") == "120"
    expect heights("--until 2027-01-02") == "100 110"
    expect heights("--from 2027-01-01T23:00:01+01:00 --until 2027-01-01T23:00:01Z") == "110"
    expect run_command("s query --from 2027-01-02 --until 2027-01-02").exit_code == 2
    expect run_command("s query --from yesterday").exit_code == 2
  })
}

test "an offset corrects heights from its time on, and rebuilds nothing" with scenarios {
  with_store(() => {
    _ = output("deliver radar radio in/radar.csv")
    expect output("offset radar -15 --from 2027-01-01T22:30:00Z")
      == "recorded as entry 2; rebuilt 0 blocks\n"
    _ = output("offset radar 7 --from 2027-01-02")
    _ = output("offset float 500 --from 2020-01-01")
    expect output("query")
      == columns
        + "2027-01-01T22:00:00Z,100,radar,radar.csv,1,2,100,0,\n"
        + "2027-01-01T23:00:00Z,95,radar,radar.csv,1,3,110,-15,2\n"
        + "2027-01-02T00:00:00Z,127,radar,radar.csv,1,4,120,7,3\n"
  })
}

test "a tolerance is recorded once, logged and withdrawn" with scenarios {
  with_store(() => {
    expect output("tolerance 30 --from 2027-01-01") == "recorded as entry 1; rebuilt 0 blocks\n"
    expect output("tolerance 30 --from 2027-01-01")
      == "already recorded as entry 1; rebuilt 0 blocks\n"
    _ = output("tolerance 0 --from 2027-01-02")
    _ = output("tolerance 1000000000 --from 2027-01-02T06:00:01Z")
    _ = output("withdraw 2")
    expect output("log").lines()[1..] == [
      "1: tolerance 30 mm from 2027-01-01T00:00:00Z",
      "2: (withdrawn) tolerance 0 mm from 2027-01-02T00:00:00Z",
      "3: tolerance 1000000000 mm from 2027-01-02T06:00:01Z",
      "4: withdraws 2",
    ]

    expect run_command("s tolerance 30").exit_code == 2
    for wrong in ["-1", "1000000001", "2.5", "radar"] {
      expect run_command("s tolerance {wrong} --from 2027-01-01").exit_code == 2
    }
  })
}

test "a note holds for files that arrive after it" with scenarios {
  with_store(() => {
    _ = output("deliver radar radio in/radar.csv")
    _ = output(mark_eleven)
    expect heights() == "100 120"
    write_file("card.csv", "2027-01-01T23:00:00Z,111\n")
    _ = output("deliver radar card card.csv")
    expect heights() == "100 120"
    _ = output("deliver float card card.csv")
    expect heights() == "100 111 120"
    expect run_command("s mark radar --from 2027-01-02 --until 2027-01-01 --why x").exit_code == 2
  })
}

test "a preference is recorded once, logged and withdrawn" with scenarios {
  with_store(() => {
    expect output(prefer_eleven) == "recorded as entry 1; rebuilt 0 blocks\n"
    expect output(prefer_eleven) == "already recorded as entry 1; rebuilt 0 blocks\n"
    _ = output("withdraw 1")
    expect output("log").lines()[1..] == [
      "1: (withdrawn) float preferred from 2027-01-01T23:00:00Z until 2027-01-02T00:00:00Z: storm",
      "2: withdraws 1",
    ]
  })
}

test "prefer refuses what mark does" with scenarios {
  (arguments, exit_code) = each(
    ("sonar --from 2027-01-01 --until 2027-01-02 --why x", 1),
    ("float --from 2027-01-02 --until 2027-01-02 --why x", 2),
    ("float --from 2027-01-03 --until 2027-01-02 --why x", 2),
    ("float --from yesterday --until 2027-01-02 --why x", 2),
    ("float --until 2027-01-02 --why x", 2),
    ("float --from 2027-01-01 --why x", 2),
    ("float --from 2027-01-01 --until 2027-01-02", 2),
  )
  with_store(() => {
    refused = run_command("s prefer {arguments}")
    expect refused.exit_code == exit_code
    expect refused.stderr == run_command("s mark {arguments}").stderr.replace("mark", "prefer")
    expect output("log").lines().size == 1
  })
}

test "withdrawing undoes an entry's effect, and keeps its record and its file" with scenarios {
  with_store(() => {
    _ = output("deliver radar radio in/radar.csv")
    _ = output(mark_eleven)
    _ = output("offset radar 5 --from 2027-01-01")
    expect refusal("withdraw 2 9") == "tide: there's no entry numbered 9 that can be withdrawn\n"
    expect heights() == "105 125"
    expect output("withdraw 2 3") == "recorded as entry 4, recorded as entry 5; rebuilt 2 blocks\n"
    expect heights() == "100 110 120"
    expect refusal("withdraw 4") == "tide: there's no entry numbered 4 that can be withdrawn\n"
    _ = output("withdraw 1")
    expect heights() == ""
    expect read_file("s/{sealed(radar)}") == radar
    expect output("log").lines()[2..5] == [
      "2: (withdrawn) radar bad from 2027-01-01T23:00:00Z until 2027-01-02T00:00:00Z: weed",
      "3: (withdrawn) radar offset 5 mm from 2027-01-01T00:00:00Z",
      "4: withdraws 2",
    ]
  })
}

test "sources lists the switches and the gaps" with scenarios {
  with_store(() => {
    _ = deliver_heights("radar", :radio, "1 2 900 4 5 6 _ _ 9")
    _ = deliver_heights("float", :radio, "1 2 3 4 5 6")
    expect output("sources") == """
      first,last,steps,gauge
      2027-01-08T06:00:00Z,2027-01-08T07:00:00Z,2,radar
      2027-01-08T08:00:00Z,2027-01-08T09:00:00Z,2,float
      2027-01-08T10:00:00Z,2027-01-08T11:00:00Z,2,radar
      2027-01-08T12:00:00Z,2027-01-08T13:00:00Z,2,
      2027-01-08T14:00:00Z,2027-01-08T14:00:00Z,1,radar

      """
  })
}

test "explain accounts for every copy of a reading" with scenarios {
  with_store(() => {
    _ = deliver_heights("radar", :radio, "1 2 3 4 5")
    _ = deliver_heights("radar", :card, "_ _ 900")
    _ = deliver_heights("pressure", :radio, "7 7 7 7 8")
    _ = deliver_heights("float", :radio, "1 2 3 4 5")
    _ = output("mark pressure --from 2027-01-08T10:00:00Z --until 2027-01-09 --why silt")
    expect output("explain 2027-01-08T08:00:00Z") == """
      gauge,file,delivery,line,reading_mm,status
      radar,radar.csv,1,4,3,superseded
      radar,radar.csv,2,4,900,spike
      pressure,pressure.csv,3,4,7,stuck
      float,float.csv,4,4,3,chosen

      """
    expect output("explain 2027-01-08T10:00:00Z").lines()[1..] == [
      "radar,radar.csv,1,6,5,chosen",
      "pressure,pressure.csv,3,6,8,marked bad",
      "float,float.csv,4,6,5,usable",
    ]

    expect output("explain 2026-01-01").lines().size == 1
    expect refusal("explain 2027-01-08T10:30:00Z")
      == "tide: the time falls between the station's steps\n"
  })
}

test "two gauges that agree outvote the third, and disputes says when" with scenarios {
  with_no_store(() => {
    expect output("init radar pressure float --settle 2") == ""
    expect output("tolerance 20 --from 2027-01-01") == "recorded as entry 1; rebuilt 0 blocks\n"
    expect output("disputes") == dispute_columns
    expect deliver_heights("radar", :card, "1000 1110 1020 1071 1040 1050 1165 1170 1080")
      == "recorded as entry 2; rebuilt 1 block\n"
    expect deliver_heights("pressure", :card, "1060 1050 1060 1070 1080 1090 1100 1110 1170")
      == "recorded as entry 3; rebuilt 1 block\n"
    expect deliver_heights("float", :card, "1040 1012 1022 1050 1042 1140 1062 _ 1200")
      == "recorded as entry 4; rebuilt 1 block\n"
    expect output("offset pressure -40 --from 2027-01-01")
      == "recorded as entry 5; rebuilt 1 block\n"
    expect output("query") == columns + """
      2027-01-08T06:00:00Z,1000,radar,radar.csv,2,2,1000,0,
      2027-01-08T06:01:00Z,1010,pressure,pressure.csv,3,3,1050,-40,5
      2027-01-08T06:02:00Z,1020,pressure,pressure.csv,3,4,1060,-40,5
      2027-01-08T06:03:00Z,1030,pressure,pressure.csv,3,5,1070,-40,5
      2027-01-08T06:04:00Z,1040,pressure,pressure.csv,3,6,1080,-40,5
      2027-01-08T06:05:00Z,1050,radar,radar.csv,2,7,1050,0,
      2027-01-08T06:06:00Z,1060,pressure,pressure.csv,3,8,1100,-40,5
      2027-01-08T06:07:00Z,1070,pressure,pressure.csv,3,9,1110,-40,5
      2027-01-08T06:08:00Z,1080,radar,radar.csv,2,10,1080,0,

      """
    expect output("disputes") == dispute_columns + """
      2027-01-08T06:01:00Z,2027-01-08T06:03:00Z,2,radar,100
      2027-01-08T06:05:00Z,2027-01-08T06:05:00Z,1,float,90
      2027-01-08T06:06:00Z,2027-01-08T06:06:00Z,1,radar,105
      2027-01-08T06:07:00Z,2027-01-08T06:08:00Z,2,,120

      """
  })
}

test "a row of disputes goes on past other kinds and midnight, but not past the range"
    with scenarios {
  with_store(() => {
    for (gauge, a, b, c) in [
      ("radar", 190, 110, 170),
      ("pressure", 100, 111, 120),
      ("float", 101, 40, 121),
    ] {
      write_file(
        "in.csv",
        "2027-01-01T22:00:00Z,{a}\n2027-01-01T23:00:00Z,{b}\n2027-01-02T00:00:00Z,{c}\n",
      )
      _ = output("deliver {gauge} radio in.csv")
    }

    _ = output("tolerance 20 --from 2027-01-01")
    float_row = "2027-01-01T23:00:00Z,2027-01-01T23:00:00Z,1,float,71\n"
    expect output("disputes")
      == dispute_columns + "2027-01-01T22:00:00Z,2027-01-02T00:00:00Z,2,radar,90\n" + float_row
    expect output("disputes --from 2027-01-01T22:00:01Z")
      == dispute_columns + float_row + "2027-01-02T00:00:00Z,2027-01-02T00:00:00Z,1,radar,50\n"
    expect output("disputes --until 2027-01-01T22:00:00Z") == dispute_columns
    expect run_command("s disputes --from 2027-01-02 --until 2027-01-02").exit_code == 2
  })
}

test "with the largest --settle, one row of disputes can span the calendar" with scenarios {
  with_no_store(() => {
    _ = output("init a b c --settle {Int.max_value()}")
    _ = output("tolerance 1000000000 --from 0000-01-01")
    for (gauge, mm) in [("a", 1_000_000_000), ("b", -1_000_000_000)] {
      write_file("far.csv", "0000-01-01T00:00:00Z,{mm}\n9999-12-31T23:59:00Z,0\n")
      _ = output("deliver {gauge} card far.csv")
      _ = output("offset {gauge} {mm} --from 0000-01-01")
    }

    expect output("disputes")
      == dispute_columns + "0000-01-01T00:00:00Z,9999-12-31T23:59:00Z,2,,4000000000\n"
  })
}

test "the series follows the latest preference, and then the usual ranking" with scenarios {
  with_no_store(() => {
    expect output("init radar pressure float --settle 2") == ""
    _ = deliver_heights("radar", :card, "1000 1018 1012 1039 1031 1058 1052 1070 1080")
    _ = deliver_heights("pressure", :card, "1003 1006 1027 1024 1042 1051 1066 1072 1083")
    _ = deliver_heights("float", :card, "1001 1011 1021 1030 1041 1049 1061 1071 1081")
    storm = "prefer float --from 2027-01-08T06:02:00Z --until 2027-01-08T06:07:00Z --why storm"
    work = "prefer pressure --from 2027-01-08T06:04:00Z --until 2027-01-08T06:06:00Z "
      + "--why 'work on the well'"
    expect output(storm) == "recorded as entry 4; rebuilt 1 block\n"
    expect output(work) == "recorded as entry 5; rebuilt 1 block\n"
    expect output(storm) == "already recorded as entry 4; rebuilt 0 blocks\n"
    expect output("query") == columns + """
      2027-01-08T06:00:00Z,1000,radar,radar.csv,1,2,1000,0,
      2027-01-08T06:01:00Z,1018,radar,radar.csv,1,3,1018,0,
      2027-01-08T06:02:00Z,1021,float,float.csv,3,4,1021,0,
      2027-01-08T06:03:00Z,1030,float,float.csv,3,5,1030,0,
      2027-01-08T06:04:00Z,1042,pressure,pressure.csv,2,6,1042,0,
      2027-01-08T06:05:00Z,1051,pressure,pressure.csv,2,7,1051,0,
      2027-01-08T06:06:00Z,1061,float,float.csv,3,8,1061,0,
      2027-01-08T06:07:00Z,1070,radar,radar.csv,1,9,1070,0,
      2027-01-08T06:08:00Z,1080,radar,radar.csv,1,10,1080,0,

      """
    expect output("log").lines()[4..] == [
      "4: float preferred from 2027-01-08T06:02:00Z until 2027-01-08T06:07:00Z: storm",
      "5: pressure preferred from 2027-01-08T06:04:00Z until 2027-01-08T06:06:00Z: "
        + "work on the well",
    ]
  })
}

test "a preference holds for files that arrive after it" with scenarios {
  with_store(() => {
    _ = output("deliver radar radio in/radar.csv")
    _ = output(prefer_eleven)
    expect heights() == "100 110 120"
    write_file("float.csv", radar.replace("0\n", "1\n"))
    _ = output("deliver float card float.csv")
    expect heights() == "100 111 120"
  })
}
