// What commands do with a store whose files are damaged, left behind, moved or not its own.
import codec
import server/scenarios { read_file, run_command, write_file }
import ../journal { Note }
import ../times { Period }
import ./helpers {
  Action, all_is_well, files_below, heights, link, mark_eleven, move, output, radar, refusal,
  saved_catalog, sealed, with_one_delivery, with_store,
}

test "a changed sealed file is never used, and a good copy mends it" with scenarios {
  with_store(() => {
    _ = output("deliver radar radio in/radar.csv")
    expect output("verify") == all_is_well
    write_file("s/{sealed(radar)}", radar.replace("110", "119"))
    complaint = "the sealed file of entry 1 is damaged or missing. "
      + "Deliver a good copy again, or withdraw it\n"
    expect refusal("verify") == complaint + "tide: found 1 problem\n"
    expect refusal("rebuild") == "tide: {complaint}"
    expect refusal(mark_eleven) == "tide: {complaint}"
    expect heights() == "100 110 120"
    _ = output("deliver radar radio in/radar.csv")
    expect output("verify") == all_is_well
  })
}

test "files that are lost for good can be withdrawn together" with scenarios {
  with_store(() => {
    _ = output("deliver radar radio in/radar.csv")
    _ = output("deliver radar card in/radar.csv")
    write_file("s/{sealed(radar)}", "")
    _ = output("withdraw 1 2")
    expect output("rebuild") == "rebuilt 0 blocks\n"
  })
}

test "a damaged block is noticed, and rebuild mends it" with scenarios {
  with_store(() => {
    _ = output("deliver radar radio in/radar.csv")
    write_file("s/blocks/2027-01-02.{codec.hex(saved_catalog().index[1].digest)}", "")
    complaint = "the block for 2027-01-02 is damaged or missing. Run rebuild\n"
    expect refusal("verify") == complaint + "tide: found 1 problem\n"
    expect refusal("query") == "tide: {complaint}"
    expect refusal("disputes") == "tide: {complaint}"
    expect heights("--until 2027-01-02") == "100 110"
    expect output("rebuild") == "rebuilt 2 blocks\n"
    expect heights() == "100 110 120"
  })
}

test "a change leaves other people's things in blocks/, and isn't stopped by them" with scenarios {
  path = each("s/blocks/notes.txt", "s/blocks/.snapshots/monday")
  with_store(() => {
    write_file(path, "mine")
    _ = output("deliver radar radio in/radar.csv")
    expect read_file(path) == "mine"
  })
}

test "a store works through a link, and so does a part that was moved within it" with scenarios {
  name = each("catalog", "sealed", "blocks")
  with_one_delivery(() => {
    move("s/{name}", "s/moved")
    link(at: "s/{name}", target: if name == "blocks" { "./moved/" } else { "moved" })
    move("s", "elsewhere")
    link(at: "s", target: "elsewhere")
    _ = output("init radar pressure float --step 3600 --stuck 3 --settle 2")
    _ = output("deliver radar card card.csv")
    expect heights() == "100 111 120"
    expect output("verify") == all_is_well
  })
}

// Marks all of the radar bad, and rebuilds nothing.
fn leave_blocks_behind() {
  var tampered = saved_catalog()
  note = Note { gauge: 0, period: Period { from: 0, until: times.latest }, reason: "" }
  _ = tampered.journal.record(:note(note))
  write_file("s/catalog", tampered.encode())
}

const stale = "the series isn't what a full rebuild gives. Run rebuild"

test "verify notices blocks that are behind the journal" with scenarios {
  with_store(() => {
    _ = output("deliver radar radio in/radar.csv")
    leave_blocks_behind()
    expect refusal("verify").starts_with(stale)
  })
}

const mistake = "2027-01-01T23:00:00Z,222\n"

// Entry 1 is in force, and entry 2 is withdrawn.
fn with_withdrawn_mistake(scene: fn()) {
  with_store(() => {
    _ = output("deliver radar radio in/radar.csv")
    write_file("mistake.csv", mistake)
    _ = output("deliver radar card mistake.csv")
    _ = output("withdraw 2")
    scene()
  })
}

test "a lost file that's withdrawn doesn't stop verify from checking the series" with scenarios {
  with_withdrawn_mistake(() => {
    scenarios.remove_file("s/{sealed(mistake)}")
    leave_blocks_behind()
    expect refusal("verify").contains(stale)
  })
}

// Delivering it again would put the mistake back in the series.
test "verify doesn't ask for a withdrawn file to be delivered again" with scenarios {
  with_withdrawn_mistake(() => {
    scenarios.remove_file("s/{sealed(mistake)}")
    expect not refusal("verify").contains("Deliver")
  })
}

test "verify reports each thing that's wrong, whatever else is" with scenarios {
  (lost_in_force, lost_withdrawn) = (each(false, true), each(false, true))
  (lost_block, is_behind) = (each(false, true), each(false, true))
  with_withdrawn_mistake(() => {
    var expected = List<Text>()
    if lost_in_force {
      write_file("s/{sealed(radar)}", "")
      expected.push(
        "the sealed file of entry 1 is damaged or missing. "
          + "Deliver a good copy again, or withdraw it"
      )
    }

    if lost_withdrawn {
      write_file("s/{sealed(mistake)}", "")
      expected.push(
        "the sealed file of entry 2, which is withdrawn, is damaged or missing. "
          + "Put a good copy at {sealed(mistake)}"
      )
    }

    if lost_block {
      write_file("s/blocks/2027-01-02.{codec.hex(saved_catalog().index[1].digest)}", "")
      expected.push("the block for 2027-01-02 is damaged or missing. Run rebuild")
    }

    if is_behind {
      leave_blocks_behind()
      if not lost_in_force { expected.push(stale) }  // A full rebuild needs every file in force.
    }

    result = run_command("s verify")
    expect result.stderr.cut_text("tide: found").0.trim() == expected.join("\n")
    expect result.exit_code == if expected.is_empty() { 0 } else { 1 }
  })
}

// Returns paths that could be mistaken for this one.
fn lookalikes(path: Str) -> List<Text> {
  (folder, some(name)) = path.cut_last('/') else panic("it's in the store's folder")
  [
    "{path}.bak",
    "{path}00",
    path[..path.size - 2],
    "{path[..path.size - 1]}z",
    "{path}.d/{name}",
    "{folder}/._{name}",
    "{folder}/x{name[1..]}",
    "{folder}/{name.upper_ascii()}",
  ]
}

test "a command removes its old blocks, and nothing that it didn't write" with scenarios {
  action = each(Action.all)
  with_one_delivery(() => {
    foreign = files_below("s/").flat_map(path => lookalikes(path))
    for path in foreign { write_file(path, "mine") }
    expect run_command(action.arguments).exit_code == 0
    for path in foreign { expect read_file(path) == "mine" }
    expect files_below("s/blocks/").count(it => not foreign.has(it)) == saved_catalog().index.size
  })
}

test "a change clears away the blocks that an interrupted one left" with scenarios {
  with_one_delivery(() => {
    name = "2027-06-30.{"b6".repeat(32)}"
    write_file("s/blocks/{name}", "never in a catalog")
    write_file("s/blocks/.{name}.abfa3c477665bb45.saving~", "half saved")
    _ = output("offset radar 5 --from 2027-01-01")
    expect files_below("s/blocks/").size == saved_catalog().index.size
  })
}
