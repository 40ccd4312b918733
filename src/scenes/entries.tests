// Recording and withdrawing offsets, tolerances, notes and preferences.
import server/scenarios { read_file, run_command, write_file }
import ./helpers {
  columns, deliver_heights, heights, mark_eleven, output, prefer_eleven, radar, refusal, sealed,
  with_no_store, with_store,
}

test "an offset corrects heights from its time on, and rebuilds nothing" with scenarios {
  with_store(() => {
    _ = output("deliver radar radio in/radar.csv")
    expect output("offset radar -15 --from 2027-01-01T22:30:00Z")
      == "recorded as entry 2; rebuilt 0 blocks\n"
    _ = output("offset radar 7 --from 2027-01-02")
    _ = output("offset float 500 --from 2020-01-01")
    expect output("query")
      == columns
        + "2027-01-01T22:00:00Z,100,radar,radar.csv,1,2,100,0,\n"
        + "2027-01-01T23:00:00Z,95,radar,radar.csv,1,3,110,-15,2\n"
        + "2027-01-02T00:00:00Z,127,radar,radar.csv,1,4,120,7,3\n"
  })
}

test "a tolerance is recorded once, logged and withdrawn" with scenarios {
  with_store(() => {
    expect output("tolerance 30 --from 2027-01-01") == "recorded as entry 1; rebuilt 0 blocks\n"
    expect output("tolerance 30 --from 2027-01-01")
      == "already recorded as entry 1; rebuilt 0 blocks\n"
    _ = output("tolerance 0 --from 2027-01-02")
    _ = output("tolerance 1000000000 --from 2027-01-02T06:00:01Z")
    _ = output("withdraw 2")
    expect output("log").lines()[1..] == [
      "1: tolerance 30 mm from 2027-01-01T00:00:00Z",
      "2: (withdrawn) tolerance 0 mm from 2027-01-02T00:00:00Z",
      "3: tolerance 1000000000 mm from 2027-01-02T06:00:01Z",
      "4: withdraws 2",
    ]

    expect run_command("s tolerance 30").exit_code == 2
    for wrong in ["-1", "1000000001", "2.5", "radar"] {
      expect run_command("s tolerance {wrong} --from 2027-01-01").exit_code == 2
    }
  })
}

test "a note holds for files that arrive after it" with scenarios {
  with_store(() => {
    _ = output("deliver radar radio in/radar.csv")
    _ = output(mark_eleven)
    expect heights() == "100 120"
    write_file("card.csv", "2027-01-01T23:00:00Z,111\n")
    _ = output("deliver radar card card.csv")
    expect heights() == "100 120"
    _ = output("deliver float card card.csv")
    expect heights() == "100 111 120"
    expect run_command("s mark radar --from 2027-01-02 --until 2027-01-01 --why x").exit_code == 2
  })
}

test "a preference is recorded once, logged and withdrawn" with scenarios {
  with_store(() => {
    expect output(prefer_eleven) == "recorded as entry 1; rebuilt 0 blocks\n"
    expect output(prefer_eleven) == "already recorded as entry 1; rebuilt 0 blocks\n"
    _ = output("withdraw 1")
    expect output("log").lines()[1..] == [
      "1: (withdrawn) float preferred from 2027-01-01T23:00:00Z until 2027-01-02T00:00:00Z: storm",
      "2: withdraws 1",
    ]
  })
}

test "mark and prefer each say in their help what the period means" with scenarios {
  with_no_store(() => {
    expect output("mark --help").contains("the first bad time")
    expect output("prefer --help").contains("the first time that the gauge is preferred")
  })
}

test "prefer refuses what mark does" with scenarios {
  (arguments, exit_code) = each(
    ("sonar --from 2027-01-01 --until 2027-01-02 --why x", 1),
    ("float --from 2027-01-02 --until 2027-01-02 --why x", 2),
    ("float --from 2027-01-03 --until 2027-01-02 --why x", 2),
    ("float --from yesterday --until 2027-01-02 --why x", 2),
    ("float --until 2027-01-02 --why x", 2),
    ("float --from 2027-01-01 --why x", 2),
    ("float --from 2027-01-01 --until 2027-01-02", 2),
  )
  with_store(() => {
    refused = run_command("s prefer {arguments}")
    expect refused.exit_code == exit_code
    expect refused.stderr == run_command("s mark {arguments}").stderr.replace("mark", "prefer")
    expect output("log").lines().size == 1
  })
}

test "the series follows the latest preference, and then the usual ranking" with scenarios {
  with_no_store(() => {
    expect output("init radar pressure float --settle 2") == ""
    _ = deliver_heights("radar", :card, "1000 1018 1012 1039 1031 1058 1052 1070 1080")
    _ = deliver_heights("pressure", :card, "1003 1006 1027 1024 1042 1051 1066 1072 1083")
    _ = deliver_heights("float", :card, "1001 1011 1021 1030 1041 1049 1061 1071 1081")
    storm = "prefer float --from 2027-01-08T06:02:00Z --until 2027-01-08T06:07:00Z --why storm"
    work = "prefer pressure --from 2027-01-08T06:04:00Z --until 2027-01-08T06:06:00Z "
      + "--why 'work on the well'"
    expect output(storm) == "recorded as entry 4; rebuilt 1 block\n"
    expect output(work) == "recorded as entry 5; rebuilt 1 block\n"
    expect output(storm) == "already recorded as entry 4; rebuilt 0 blocks\n"
    expect output("query") == columns + """
      2027-01-08T06:00:00Z,1000,radar,radar.csv,1,2,1000,0,
      2027-01-08T06:01:00Z,1018,radar,radar.csv,1,3,1018,0,
      2027-01-08T06:02:00Z,1021,float,float.csv,3,4,1021,0,
      2027-01-08T06:03:00Z,1030,float,float.csv,3,5,1030,0,
      2027-01-08T06:04:00Z,1042,pressure,pressure.csv,2,6,1042,0,
      2027-01-08T06:05:00Z,1051,pressure,pressure.csv,2,7,1051,0,
      2027-01-08T06:06:00Z,1061,float,float.csv,3,8,1061,0,
      2027-01-08T06:07:00Z,1070,radar,radar.csv,1,9,1070,0,
      2027-01-08T06:08:00Z,1080,radar,radar.csv,1,10,1080,0,

      """
    expect output("log").lines()[4..] == [
      "4: float preferred from 2027-01-08T06:02:00Z until 2027-01-08T06:07:00Z: storm",
      "5: pressure preferred from 2027-01-08T06:04:00Z until 2027-01-08T06:06:00Z: "
        + "work on the well",
    ]
  })
}

test "a preference holds for files that arrive after it" with scenarios {
  with_store(() => {
    _ = output("deliver radar radio in/radar.csv")
    _ = output(prefer_eleven)
    expect heights() == "100 110 120"
    write_file("float.csv", radar.replace("0\n", "1\n"))
    _ = output("deliver float card float.csv")
    expect heights() == "100 111 120"
  })
}

test "withdrawing undoes an entry's effect, and keeps its record and its file" with scenarios {
  with_store(() => {
    _ = output("deliver radar radio in/radar.csv")
    _ = output(mark_eleven)
    _ = output("offset radar 5 --from 2027-01-01")
    expect refusal("withdraw 2 9") == "tide: there's no entry numbered 9 that can be withdrawn\n"
    expect heights() == "105 125"
    expect output("withdraw 2 3") == "recorded as entry 4, recorded as entry 5; rebuilt 2 blocks\n"
    expect heights() == "100 110 120"
    expect refusal("withdraw 4") == "tide: there's no entry numbered 4 that can be withdrawn\n"
    _ = output("withdraw 1")
    expect heights() == ""
    expect read_file("s/{sealed(radar)}") == radar
    expect output("log").lines()[2..5] == [
      "2: (withdrawn) radar bad from 2027-01-01T23:00:00Z until 2027-01-02T00:00:00Z: weed",
      "3: (withdrawn) radar offset 5 mm from 2027-01-01T00:00:00Z",
      "4: withdraws 2",
    ]
  })
}
