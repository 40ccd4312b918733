// Making a store, and what its default settings do.
import random
import server/scenarios { CommandResult, run_command, write_file }
import ../model { time_text }
import ./helpers { files_below, output, refusal, with_no_store, with_store }

test "init never replaces a store" with scenarios {
  with_store(() => {
    _ = output("deliver radar radio in/radar.csv")
    log = output("log")
    expect output("init radar pressure float --step 3600 --stuck 3 --settle 2") == ""
    expect refusal("init a b c") == "tide: there's a store there already, with other settings\n"
    expect output("log") == log
    write_file("s/catalog", "nonsense")
    expect refusal("init a b c") == "tide: the catalog is damaged, or is from a newer version\n"
    write_file("t/sealed/a.csv", "")
    expect run_command("t init a b c").stderr.contains("no catalog")
  })
}

test "--stuck is the whole steps in half an hour by default, or 30 if that's more" with scenarios {
  (step, stuck) = each((1, 1800), (10, 180), (54, 33), (60, 30), (64, 30), (86_400, 30))
  with_no_store(() => {
    _ = output("init a b c --step {step}")
    expect output("log")
      == "gauges a, b, c; step {step} s, stuck {stuck}, spike 300 mm, settle 30\n"
  })
}

test "a store that has the old default keeps it, and init says that it differs" with scenarios {
  with_no_store(() => {
    _ = output("init a b c --step 10 --stuck 30")
    expect refusal("init a b c --step 10").contains("other settings")
    expect output("log").contains("stuck 30,")
  })
}

test "a --stuck of two years' readings is a wrong command line" with scenarios {
  with_no_store(() => {
    result = run_command("s init radar pressure float --step 600 --stuck 100000")
    expect result.exit_code == 2 and result.stderr.contains("144")
    expect files_below("s/") == []
  })
}

test "--stuck is at most the steps in a day, or 30 if that's more" with scenarios {
  (step, largest) = each((1, 86_400), (60, 1440), (600, 144), (2700, 32), (3200, 30), (86_400, 30))
  with_no_store(() => {
    for wrong in [1, largest + 1, 100_001, Int.max_value()] {
      expect run_command("s init a b c --step {step} --stuck {wrong}") == CommandResult {
        exit_code: 2,
        stderr: "tide: --stuck: has to be 2 to {largest} with a step of {step} s (see --help)\n",
      }
    }

    expect not scenarios.main_host().edit_disk(disk => disk.is_folder("s"))
    _ = output("init a b c --step {step} --stuck {largest}")
    expect output("log").contains("stuck {largest},")
  })
}

// Delivers the two hours around a turn of a smooth tide, which is some seconds after midnight.
fn deliver_turn(gauge: Str, step: Int, amplitude: F64, turn: Int = 0) {
  var file = ""
  for slot in -3600 / step..=3600 / step {
    second = slot * step
    height = amplitude * (F64(second - turn) / 7116.0).cos()
    file.add("{time_text(second)},{height.round().to_int() else panic("it's small")}\n")
  }

  write_file("turn.csv", file)
  _ = output("deliver {gauge} card turn.csv")
}

test "high and low water are published, with a reading every ten seconds" with scenarios {
  amplitude = each(1500.0, -1500.0)
  with_no_store(() => {
    _ = output("init radar pressure float --step 10")
    for gauge in ["radar", "pressure", "float"] { deliver_turn(gauge, 10, amplitude) }
    expect output("sources").lines()[1..] == ["1969-12-31T23:00:00Z,1970-01-01T01:00:00Z,721,radar"]
  })
}

fn steps_up_to(longest: Int) -> List<Int> {
  List.filled_by(longest, at => at + 1).filter(step => 86_400 % step == 0)
}

test "by default, no turn of a tide is dropped, and a frozen gauge is" (seed: u32) with scenarios {
  set_time_limit(120s)
  var rng = random.new(seed)
  step = rng.choice(steps_up_to(225)) else panic("there are steps")
  amplitude = F64((200 + rng.below(5000)) * [-1, 1][rng.below(2)])
  with_no_store(() => {
    _ = output("init radar pressure float --step {step}")
    deliver_turn("radar", step, 0.0)
    deliver_turn("pressure", step, amplitude, turn: rng.below(600) - 300)
    expect output("sources").lines()[1..].map(row => row.split(',').last()) == ["pressure"]
  })
}
