// A store is moved, relinked or removed while a command runs.
import codec
import io
import sim
import server/scenarios { CommandResult, read_file_bytes, run_command, write_file }
import ./helpers {
  Action, files_below, heights, link, mark_eleven, move, output, saved_catalog, with_one_delivery,
}

// Returns a store's files, by their paths below its folder.
fn snapshot(folder: Str) -> Map<Text, List<u8>> {
  Map.of(files_below("{folder}/"), path => {
    (copy path.trim_prefix("{folder}/"), read_file_bytes(path) else panic("it was listed"))
  })
}

fn restore(folder: Str, files: Map<Text, List<u8>>) {
  for name, contents in files { write_file("{folder}/{name}", contents) }
}

test "a store that's moved into place during a rebuild keeps its note and its offset"
    with scenarios {
  operation = each(1..=80)
  with_one_delivery(() => {
    restore("new", snapshot("s"))
    expect run_command("new {mark_eleven}").exit_code == 0
    expect run_command("new offset radar 5 --from 2027-01-01").exit_code == 0
    (_, moved) = sim.pause_at_file_operation(
      operation,
      1m,
      () => run_command("s rebuild"),
      _ => {
        move("s", "old")
        move("new", "s")
      },
    )

    if operation == 80 { expect moved is none }  // So no operation was left out.
    if moved is not none { expect heights() == "105 125" }
  })
}

type Replacement = by_moving | by_linking | by_removing

// Makes `s` the first of two stores, in place of any from before.
fn lay_out(how: Replacement, first: Map<Text, List<u8>>, second: Map<Text, List<u8>>) {
  for folder in ["s", "old", "new"] { remove_tree("./{folder}") }
  restore("new", second)
  restore(if how is :by_linking { "old" } else { "s" }, first)
  if how is :by_linking { link(at: "s", target: "old") }
}

fn remove_tree(folder: Path) {
  scenarios.main_host().run_function(() => io.remove_tree(folder) catch e { panic("{e}") })
}

// Makes `s` the second store, and returns the folder that it's then in.
fn replace_store(how: Replacement) -> Text {
  match how {
    :by_moving => move("s", "old")
    :by_removing => remove_tree("s")
    :by_linking => {
      link(at: "s", target: "new")
      return "new"
    }
  }

  move("new", "s")
  "s"
}

// The two have one entry in common, and the second has lost a block.
fn two_stores() -> (Map<Text, List<u8>>, Map<Text, List<u8>>) {
  first = snapshot("s")
  _ = output("deliver float card card.csv")
  _ = output("mark radar --from 2027-01-01 --until 2027-01-02 --why silt")
  scenarios.remove_file("s/blocks/2027-01-02.{codec.hex(saved_catalog().index[1].digest)}")
  (first, snapshot("s"))
}

// Returns what a command does to a store that's left alone.
fn undisturbed(command: Str, files: Map<Text, List<u8>>) -> (CommandResult, Map<Text, List<u8>>) {
  lay_out(:by_moving, files, Map())
  (run_command(command), snapshot("s"))
}

const other_commands: List<Text> = [
  "s init radar pressure float --step 3600 --stuck 3 --settle 2",
  "s explain 2027-01-02",
  "s verify",
]

test "whenever a store is replaced, a command acts wholly on the old one or wholly on the new"
    with scenarios {
  set_time_limit(120s)
  command = each(Action.all.map(it => copy it.arguments) + other_commands)
  how = each(Replacement.all)
  with_one_delivery(() => {
    (first, second) = two_stores()
    (on_first, first_after) = undisturbed(command, first)
    (on_second, second_after) = undisturbed(command, second)
    var operation = 0
    loop {
      operation += 1
      lay_out(how, first, second)
      (result, replaced) = sim.pause_at_file_operation(
        operation,
        1m,
        () => run_command(command),
        _ => replace_store(how),
      )

      new = snapshot(replaced else break)
      if how is :by_removing {
        // The old store may be gone before the command is done with it.
        expect (result, new) == (on_second, second_after)
          or (new == second and (result == on_first or result.exit_code == 1))
      } else {
        outcome = (result, snapshot("old"), new)
        expect outcome == (on_first, first_after, second)
          or outcome == (on_second, first, second_after)
      }
    }

    expect operation > 3
  })
}

fn hold_lock(folder: Path) -> io.Lock {
  scenarios.main_host().run_function(() => io.lock("{folder}/") catch e { panic("{e}") })
}

test "a command that waited its turn at one store doesn't take it at another" with scenarios {
  command = each(Action.all.map(it => copy it.arguments) + other_commands)
  how = each(Replacement.by_moving, :by_linking)
  with_one_delivery(() => {
    (first, second) = two_stores()
    (on_first, first_after) = undisturbed(command, first)
    lay_out(how, first, second)
    (old_lock, _new_lock) = (hold_lock("s"), hold_lock("new"))
    waiting = scenarios.start_command(command)
    expect waiting.wait_for_exit(1s) is none
    new = replace_store(how)
    _ = take old_lock
    expect (waiting.wait_for_exit(1s), waiting.stdout()) == (0, on_first.stdout)
    expect (snapshot("old"), snapshot(new)) == (first_after, second)
  })
}
