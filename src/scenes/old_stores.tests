// Stores that earlier builds wrote still open, and keep their series.
import server/scenarios { read_file, run_command, write_file }
import ../store
import ./helpers {
  all_is_well, columns, copies_at_cut, cut_card, dispute_columns, has_damage, heights, no_end,
  output, refusal, saved_catalog, sealed, with_no_store,
}

// The store starts as these files, which an earlier build wrote.
pub fn with_old_store(files: [(Str, [u8])], scene: fn()) {
  with_no_store(() => {
    for (name, contents) in files { write_file("s/{name}", contents) }
    scene()
  })
}

// This was written by a build that trusted a last line with no end, so don't make it again. Its
// entries are whole_radio, cut_card, a file whose lines end with CR, and one unended reading.
const unended_line_store = embed "../../test/unended_line_store/"

const unended_line_series = columns + """
  2027-01-08T06:00:00Z,262,radar,card.csv,2,2,262,0,
  2027-01-08T06:01:00Z,259,radar,card.csv,2,3,259,0,
  2027-01-08T06:02:00Z,256,radar,card.csv,2,4,256,0,
  2027-01-08T06:03:00Z,25,radar,card.csv,2,5,25,0,
  2027-01-09T12:00:00Z,700,pressure,noon.csv,4,1,700,0,

  """

test "an old store's deliveries keep their unended lines, whatever is rebuilt" with scenarios {
  change = each("log", "rebuild", "mark float --from 2027-01-08 --until 2027-01-10 --why weed")
  with_old_store(unended_line_store, () => {
    _ = output(change)
    expect output("query") == unended_line_series
    expect copies_at_cut() == "radar,radio.csv,1,5,253,superseded radar,card.csv,2,5,25,chosen"
    expect output("verify") == all_is_well
  })
}

test "an old delivery that's sent again is a repeat, which mends its file" with scenarios {
  with_old_store(unended_line_store, () => {
    write_file("card.csv", cut_card)
    scenarios.remove_file("s/{sealed(cut_card)}")
    result = run_command("s deliver radar card card.csv --skip-damaged")
    expect (result.exit_code, result.stdout)
      == (0, "already recorded as entry 2; rebuilt 0 blocks\n")
    _ = output("rebuild")
    expect output("query") == unended_line_series
  })
}

test "an old delivery's bytes follow the new rule once it's withdrawn" with scenarios {
  with_old_store(unended_line_store, () => {
    write_file("card.csv", cut_card)
    expect refusal("deliver radar card card.csv") == "card.csv:5: {no_end}{has_damage}"
    _ = output("withdraw 2")
    expect refusal("deliver radar card card.csv") == "card.csv:5: {no_end}{has_damage}"
    expect run_command("s deliver radar card card.csv --skip-damaged").exit_code == 0
    expect heights() == "262 259 256 253 700"
    expect copies_at_cut() == "radar,radio.csv,1,5,253,chosen"
    expect output("verify") == all_is_well
  })
}

test "an old and a new delivery that share a sealed file each keep their rule" with scenarios {
  with_old_store(unended_line_store, () => {
    write_file("card.csv", cut_card)
    expect run_command("s deliver float card card.csv --skip-damaged").exit_code == 0
    expect copies_at_cut() == "radar,radio.csv,1,5,253,superseded radar,card.csv,2,5,25,chosen"
    expect output("query") == unended_line_series
    expect output("verify") == all_is_well
  })
}

// This was written by a build that had no tolerances, so don't make it again. It has a card from
// each gauge, which often disagree, and an offset for the pressure gauge.
pub const uncompared_store = embed "../../test/uncompared_store/"

const uncompared_heights = "1000 1110 1020 1071 1040 1050 1165 1170 1080"

test "a store from before tolerances passes verify, and keeps its series" with scenarios {
  with_old_store(uncompared_store, () => {
    expect output("verify") == all_is_well
    expect heights() == uncompared_heights
    expect output("disputes") == dispute_columns
    expect output("offset float 3 --from 2027-01-01") == "recorded as entry 5; rebuilt 0 blocks\n"
    _ = output("rebuild")
    expect heights() == uncompared_heights
  })
}

test "a store from before tolerances can be given one, and have it withdrawn" with scenarios {
  with_old_store(uncompared_store, () => {
    expect output("tolerance 20 --from 2027-01-01") == "recorded as entry 5; rebuilt 1 block\n"
    expect heights() == "1000 1010 1020 1030 1040 1050 1060 1070 1080"
    expect output("explain 2027-01-08T06:01:00Z").lines()[1..] == [
      "radar,radar.csv,1,3,1110,outvoted",
      "pressure,pressure.csv,2,3,1050,chosen",
      "float,float.csv,3,3,1012,usable",
    ]

    expect output("verify") == all_is_well
    _ = output("withdraw 5")
    expect heights() == uncompared_heights
  })
}

// This was written by a build that had no preferences, so don't make it again. It has files from
// examples/, and every other kind of entry. The radar is outvoted on the second day.
pub const fixed_ranking_store = embed "../../test/fixed_ranking_store/"

const fixed_ranking_heights = "1510 1562 1657 1700 1739 1774 1805 1831 "
  + "1190 1246 1301 1355 1407 1457 1504 1548 1589 1626 1659 1688 1712"

const boat_dispute = dispute_columns + "2027-01-09T06:40:00Z,2027-01-09T07:20:00Z,5,radar,911\n"

test "a store from before preferences passes verify, and keeps its series" with scenarios {
  change = each("log", "rebuild")
  with_old_store(fixed_ranking_store, () => {
    _ = output(change)
    expect output("verify") == all_is_well
    expect heights() == fixed_ranking_heights
    expect output("disputes") == boat_dispute
  })
}

pub const prefer_morning = "prefer float --from 2027-01-09T06:30:00Z --until 2027-01-10 --why storm"

test "a store from before preferences can be given one, and have it withdrawn" with scenarios {
  with_old_store(fixed_ranking_store, () => {
    expect output(prefer_morning) == "recorded as entry 10; rebuilt 1 block\n"
    expect heights("--from 2027-01-09")
      == "1190 1246 1301 1344 1396 1446 1493 1537 1578 1615 1648 1677 1701"
    expect output("disputes") == boat_dispute
    expect output("verify") == all_is_well
    _ = output("withdraw 10")
    expect heights() == fixed_ranking_heights
  })
}

// This was written by a build that took -9999 for a height, and any --stuck up to 100,000, so don't
// make it again. The radar's card has four of -9999, and the pressure gauge's has five heights.
const no_value_store = embed "../../test/no_value_store/"

const no_value_heights = "-9999 -9999 -9999 -9999 1688"

test "an old store keeps its -9999 and its large --stuck, whatever is rebuilt" with scenarios {
  change = each("log", "rebuild", "mark float --from 2027-01-08 --until 2027-01-09 --why weed")
  with_old_store(no_value_store, () => {
    _ = output(change)
    expect output("verify") == all_is_well
    expect heights() == no_value_heights
    expect output("log").lines()[0]
      == "gauges radar, pressure, float; step 600 s, stuck 100000, spike 300 mm, settle 30"
  })
}

test "an old delivery with -9999 is a repeat until it's withdrawn" with scenarios {
  with_old_store(no_value_store, () => {
    card = read_file("s/sealed/{store.sealed_name(saved_catalog().journal.delivery(1).digest)}")
    write_file("card.csv", card else panic("it's in the store"))
    expect output("deliver radar card card.csv")
      == "already recorded as entry 1; rebuilt 0 blocks\n"
    expect heights() == no_value_heights
    _ = output("withdraw 1")
    expect output("deliver radar card card.csv") == "recorded as entry 4; rebuilt 0 blocks\n"
    expect heights() == "1501 1552 1600 1645 1688"
    expect output("verify") == all_is_well
  })
}
