// These tests run the real main on a simulated machine. scenes/ has more, in a file for each job.
import server/scenarios { CommandResult, run_command, write_file }
import ./scenes/helpers { columns, dispute_columns, output, refusal, with_no_store, with_store }

test "mistakes are refused" with scenarios {
  with_store(() => {
    expect refusal("deliver sonar radio in/radar.csv")
      == "tide: there's no gauge sonar. The gauges are radar, pressure, float\n"
    expect refusal("deliver radar radio nothing") == "tide: \"nothing\": no such file or folder\n"
    expect run_command("t log") == CommandResult {
      exit_code: 1,
      stderr: "tide: there's no store there. Make one with init\n",
    }

    expect run_command("t init a b a").stderr == "tide: each gauge needs its own name\n"
    for wrong in ["t init a b c --step 7", "t init a b c --stuck 1", "s deliver radar post x"] {
      expect run_command(wrong).exit_code == 2
    }
  })
}

const samples = embed "../examples/"

test "the sample files give the series, the dispute and the storm that README.md shows"
    with scenarios {
  with_no_store(() => {
    for (name, contents) in samples { write_file(name, contents) }
    _ = output("init radar pressure float --step 600 --stuck 4 --settle 3")
    for gauge in ["radar", "pressure", "float"] {
      _ = output("deliver {gauge} radio {gauge}-radio.csv")
    }

    _ = output("offset pressure -42 --from 2027-01-01")
    _ = output("mark radar --from 2027-01-08T07:30:00Z --until 2027-01-09 --why 'boat under it'")
    _ = output("deliver radar card radar-card.csv")
    expect output("query") == columns + """
      2027-01-08T06:00:00Z,1510,radar,radar-card.csv,6,2,1510,0,
      2027-01-08T06:10:00Z,1562,radar,radar-card.csv,6,3,1562,0,
      2027-01-08T06:20:00Z,1611,pressure,pressure-radio.csv,2,4,1653,-42,4
      2027-01-08T06:30:00Z,1657,pressure,pressure-radio.csv,2,5,1699,-42,4
      2027-01-08T06:40:00Z,1700,pressure,pressure-radio.csv,2,6,1742,-42,4
      2027-01-08T06:50:00Z,1739,radar,radar-card.csv,6,7,1739,0,
      2027-01-08T07:00:00Z,1774,radar,radar-card.csv,6,8,1774,0,
      2027-01-08T07:10:00Z,1805,radar,radar-card.csv,6,9,1805,0,
      2027-01-08T07:20:00Z,1831,radar,radar-card.csv,6,10,1831,0,

      """
    for gauge in ["radar", "pressure", "float"] {
      _ = output("deliver {gauge} radio {gauge}-next-day.csv")
    }

    _ = output("tolerance 30 --from 2027-01-01")
    expect output("disputes")
      == dispute_columns + "2027-01-09T06:40:00Z,2027-01-09T07:20:00Z,5,radar,911\n"
    _ = output("mark radar --from 2027-01-09T06:40:00Z --until 2027-01-09T07:30:00Z --why boat")
    expect output("disputes") == dispute_columns
    _ = output("prefer float --from 2027-01-09T06:20:00Z --until 2027-01-09T07:50:00Z --why storm")
    expect output("sources --from 2027-01-09") == """
      first,last,steps,gauge
      2027-01-09T06:00:00Z,2027-01-09T06:10:00Z,2,radar
      2027-01-09T06:20:00Z,2027-01-09T07:40:00Z,9,float
      2027-01-09T07:50:00Z,2027-01-09T08:00:00Z,2,radar

      """
  })
}
