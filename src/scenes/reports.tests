// What query, sources, explain and disputes print.
import server/scenarios { run_command, write_file }
import ./helpers {
  columns, deliver_heights, dispute_columns, heights, output, refusal, with_no_store, with_store,
}

test "a query includes --from, and leaves out --until" with scenarios {
  with_store(() => {
    _ = output("deliver radar radio in/radar.csv")
    expect heights("--from 2027-01-02") == "120"
    expect heights("--until 2027-01-02") == "100 110"
    expect heights("--from 2027-01-01T23:00:01+01:00 --until 2027-01-01T23:00:01Z") == "110"
    expect run_command("s query --from 2027-01-02 --until 2027-01-02").exit_code == 2
    expect run_command("s query --from yesterday").exit_code == 2
  })
}

test "sources lists the switches and the gaps" with scenarios {
  with_store(() => {
    _ = deliver_heights("radar", :radio, "1 2 900 4 5 6 _ _ 9")
    _ = deliver_heights("float", :radio, "1 2 3 4 5 6")
    expect output("sources") == """
      first,last,steps,gauge
      2027-01-08T06:00:00Z,2027-01-08T07:00:00Z,2,radar
      2027-01-08T08:00:00Z,2027-01-08T09:00:00Z,2,float
      2027-01-08T10:00:00Z,2027-01-08T11:00:00Z,2,radar
      2027-01-08T12:00:00Z,2027-01-08T13:00:00Z,2,
      2027-01-08T14:00:00Z,2027-01-08T14:00:00Z,1,radar

      """
  })
}

test "explain accounts for every copy of a reading" with scenarios {
  with_store(() => {
    _ = deliver_heights("radar", :radio, "1 2 3 4 5")
    _ = deliver_heights("radar", :card, "_ _ 900")
    _ = deliver_heights("pressure", :radio, "7 7 7 7 8")
    _ = deliver_heights("float", :radio, "1 2 3 4 5")
    _ = output("mark pressure --from 2027-01-08T10:00:00Z --until 2027-01-09 --why silt")
    expect output("explain 2027-01-08T08:00:00Z") == """
      gauge,file,delivery,line,reading_mm,status
      radar,radar.csv,1,4,3,superseded
      radar,radar.csv,2,4,900,spike
      pressure,pressure.csv,3,4,7,stuck
      float,float.csv,4,4,3,chosen

      """
    expect output("explain 2027-01-08T10:00:00Z").lines()[1..] == [
      "radar,radar.csv,1,6,5,chosen",
      "pressure,pressure.csv,3,6,8,marked bad",
      "float,float.csv,4,6,5,usable",
    ]

    expect output("explain 2026-01-01").lines().size == 1
    expect refusal("explain 2027-01-08T10:30:00Z")
      == "tide: the time falls between the station's steps\n"
  })
}

test "two gauges that agree outvote the third, and disputes says when" with scenarios {
  with_no_store(() => {
    expect output("init radar pressure float --settle 2") == ""
    expect output("tolerance 20 --from 2027-01-01") == "recorded as entry 1; rebuilt 0 blocks\n"
    expect output("disputes") == dispute_columns
    expect deliver_heights("radar", :card, "1000 1110 1020 1071 1040 1050 1165 1170 1080")
      == "recorded as entry 2; rebuilt 1 block\n"
    expect deliver_heights("pressure", :card, "1060 1050 1060 1070 1080 1090 1100 1110 1170")
      == "recorded as entry 3; rebuilt 1 block\n"
    expect deliver_heights("float", :card, "1040 1012 1022 1050 1042 1140 1062 _ 1200")
      == "recorded as entry 4; rebuilt 1 block\n"
    expect output("offset pressure -40 --from 2027-01-01")
      == "recorded as entry 5; rebuilt 1 block\n"
    expect output("query") == columns + """
      2027-01-08T06:00:00Z,1000,radar,radar.csv,2,2,1000,0,
      2027-01-08T06:01:00Z,1010,pressure,pressure.csv,3,3,1050,-40,5
      2027-01-08T06:02:00Z,1020,pressure,pressure.csv,3,4,1060,-40,5
      2027-01-08T06:03:00Z,1030,pressure,pressure.csv,3,5,1070,-40,5
      2027-01-08T06:04:00Z,1040,pressure,pressure.csv,3,6,1080,-40,5
      2027-01-08T06:05:00Z,1050,radar,radar.csv,2,7,1050,0,
      2027-01-08T06:06:00Z,1060,pressure,pressure.csv,3,8,1100,-40,5
      2027-01-08T06:07:00Z,1070,pressure,pressure.csv,3,9,1110,-40,5
      2027-01-08T06:08:00Z,1080,radar,radar.csv,2,10,1080,0,

      """
    expect output("disputes") == dispute_columns + """
      2027-01-08T06:01:00Z,2027-01-08T06:03:00Z,2,radar,100
      2027-01-08T06:05:00Z,2027-01-08T06:05:00Z,1,float,90
      2027-01-08T06:06:00Z,2027-01-08T06:06:00Z,1,radar,105
      2027-01-08T06:07:00Z,2027-01-08T06:08:00Z,2,,120

      """
  })
}

test "a row of disputes goes on past other kinds and midnight, but not past the range"
    with scenarios {
  with_store(() => {
    for (gauge, a, b, c) in [
      ("radar", 190, 110, 170),
      ("pressure", 100, 111, 120),
      ("float", 101, 40, 121),
    ] {
      write_file(
        "in.csv",
        "2027-01-01T22:00:00Z,{a}\n2027-01-01T23:00:00Z,{b}\n2027-01-02T00:00:00Z,{c}\n",
      )
      _ = output("deliver {gauge} radio in.csv")
    }

    _ = output("tolerance 20 --from 2027-01-01")
    float_row = "2027-01-01T23:00:00Z,2027-01-01T23:00:00Z,1,float,71\n"
    expect output("disputes")
      == dispute_columns + "2027-01-01T22:00:00Z,2027-01-02T00:00:00Z,2,radar,90\n" + float_row
    expect output("disputes --from 2027-01-01T22:00:01Z")
      == dispute_columns + float_row + "2027-01-02T00:00:00Z,2027-01-02T00:00:00Z,1,radar,50\n"
    expect output("disputes --until 2027-01-01T22:00:00Z") == dispute_columns
    expect run_command("s disputes --from 2027-01-02 --until 2027-01-02").exit_code == 2
  })
}

test "with the largest --settle, one row of disputes can span the calendar" with scenarios {
  with_no_store(() => {
    _ = output("init a b c --settle {Int.max_value()}")
    _ = output("tolerance 1000000000 --from 0000-01-01")
    for (gauge, mm) in [("a", 1_000_000_000), ("b", -1_000_000_000)] {
      write_file("far.csv", "0000-01-01T00:00:00Z,{mm}\n9999-12-31T23:59:00Z,0\n")
      _ = output("deliver {gauge} card far.csv")
      _ = output("offset {gauge} {mm} --from 0000-01-01")
    }

    expect output("disputes")
      == dispute_columns + "0000-01-01T00:00:00Z,9999-12-31T23:59:00Z,2,,4000000000\n"
  })
}
