// A half-written file is never taken for an edit.
import sim
import server/scenarios { read_file, run_command, start_command, wait, write_file }
import ../config
import ./machine { in_folder, kill_at_each_operation, open_writer, stall_after, succeed, type_into }

test "permanent lines that a slow writer hadn't reached don't go with a trial" with scenarios {
  in_folder(() => {
    rest = "policy PEERS = permit\nwest import = PEERS\n"
    write_file("config", "east import = OLD\n{rest}")
    _ = succeed("start 'east import = PEERS'")
    writer = stall_after("east import = PEERS\n")
    _ = succeed("status")
    type_into(writer, rest)
    writer.close()
    _ = succeed("undo 1")
    expect read_file("config") == "east import = OLD\n{rest}"
  })
}

fn without_log_and_with_larger_mtu(contents: Str) -> Text {
  contents.replace("log = far\n", "").replace("= 15", "= 90")
}

test "wherever a writer stalls, and whatever is done meanwhile, just its own edits are made"
    with scenarios {
  set_time_limit(120s)
  run_as_written()
  in_folder(() => {
    before = "east in = OLD\nport 7 mtu = 15\nlist PEERS = x\nwest in = PEERS\nlog = far\n"
    write_file("config", before)
    trials: List<Text> = ["east in = PEERS", "port 7 speed = 40"]
    for request in trials { _ = succeed("start --for 1h '{request}'") }

    // Its own edits are unrelated to the trials.
    written = without_log_and_with_larger_mtu(read_file("config") else "")
    cut = each(0..written.size)
    writer = stall_after(written[..cut])
    arguments = each("status", "confirm 1", "confirm 2", "undo 1", "undo 2")
    _ = succeed(arguments)
    type_into(writer, written[cut..])
    writer.close()

    var expected = without_log_and_with_larger_mtu(before)
    for at, request in trials {
      if arguments == "confirm {at + 1}" {
        expected.add("{request}\n")
      } else {
        _ = succeed("undo {at + 1}")
      }
    }

    expect config.parse(read_file("config") else "") == config.parse(expected)
    expect succeed("status").starts_with("Nothing is on trial.")
  })
}

test "while a writer hangs, a removal by hand only goes with a trial that it relies on"
    with scenarios {
  in_folder(() => {
    write_file("config", "policy OLD = deny\nimport = OLD\nlog = far\n")
    _ = succeed("start --for 20s 'no import'")
    write_file("config", "# removed on trial: import = OLD\n")
    writer = open_writer()
    if each(true, false) { wait(1m) } else { _ = succeed("undo 1") }
    expect read_file("config") == "import = OLD\npolicy OLD = deny\n"

    // There's no telling that the writer won't put the other line back.
    expect run_command("start a=1").stderr.starts_with("trial: someone is still editing")
    writer.close()
    _ = succeed("start a=1")
    expect read_file("config") == "import = OLD\npolicy OLD = deny\na = 1\n"
    expect succeed("log").contains(": permanent\n  - log = far\n")
  })
}

test "a half-written file's missing lines aren't lost, wherever an undo is killed" with scenarios {
  set_time_limit(120s)
  run_as_written()
  in_folder(() => {
    rest = "policy PEERS = permit\nwest import = PEERS\n"
    write_file("config", "mtu = 1500\neast import = OLD\n{rest}")
    for edits in ["mtu=9000", "'east import = PEERS'"] { _ = succeed("start --for 1h {edits}") }
    wait(2.5s)  // By now the watchers are idle, so the operations that are counted are the undo's.
    writer = stall_after("mtu = 9000\neast import = PEERS\n")
    undo = start_command("undo 1")
    wait(4.98s)
    kill_at_each_operation(undo, limit: 250)
    _ = succeed("undo 1")
    type_into(writer, rest)
    writer.close()
    _ = succeed("undo 2")
    expect read_file("config") == "mtu = 1500\neast import = OLD\n{rest}"
  })
}

test "saving the same contents at any point of a command logs nothing, and costs no later edit"
    with scenarios {
  run_as_written()
  in_folder(() => {
    write_file("config", "interface eth0 mtu = 1500\ninterface eth0 speed = auto\n")
    _ = succeed("start --for 1h 'interface eth0 mtu = 9000'")
    same = read_file("config") else ""
    wait(2.5s)  // By now the watcher is idle, so the operations that are counted are the command's.
    operation = each(1..=100)
    (_, opened) =
      sim.pause_at_file_operation(operation, 1m, () => succeed("status"), _ => stall_after(""))
    writer = take opened else return
    expect operation < 100  // So no operation was left out.
    type_into(writer, same)
    writer.close()
    expect not succeed("log").contains("change 2")
    write_file("config", same.replace("auto", "10G"))
    _ = succeed("undo 1")
    expect read_file("config") == "interface eth0 mtu = 1500\ninterface eth0 speed = 10G\n"
  })
}

// Cut short, this has a setting missing, with half of its value, or with only an ignored line.
const repeating = "mtu = 1500\nntp = a\nlog = far\nlog = far\nntp = b\n"

test "whenever a save begins, and wherever it stalls, no part of the file is taken for the whole"
    with scenarios {
  set_time_limit(120s)
  run_as_written()
  in_folder(() => {
    write_file("config", repeating)
    has_ledger = each(true, false)
    if has_ledger { _ = succeed("start --for 1h log=near") }
    same = read_file("config") else ""
    wait(2.5s)  // By now the watcher is idle, so the operations that are counted are the command's.
    (cut, stall) = each((0, 1m), (8, 1m), (19, 1m), (same.size - 8, 1m), (0, 5ms), (8, 15ms))
    command = start_command(if has_ledger { "status" } else { "start --for 1h a=1" })
    operation = each(1..=200)
    (_, opened) = sim.pause_at_file_operation(
      operation,
      1m,
      () => command.wait_for_exit(stall),
      _ => (read_file("config") else "", stall_after(same[..cut])),
    )

    (contents, writer) = take opened else return
    expect operation < 200  // So no operation was left out.
    type_into(writer, contents[cut..])
    writer.close()
    _ = command.wait_for_exit(1m)
    expect not succeed("log").contains("by hand")
    _ = run_command("undo 1")
    expect read_file("config") == repeating
  })
}

test "carrying over one writer's lines doesn't take another's half-written file for an edit"
    with scenarios {
  set_time_limit(120s)
  run_as_written()
  in_folder(() => {
    write_file("config", repeating)
    _ = succeed("start --for 1h a=1")
    earlier = open_writer()
    _ = succeed("undo 1")
    type_into(earlier, each("", "# late\n"))
    writer = stall_after("")
    if each(false, true) { _ = succeed("status") }
    cut = each(0..repeating.size)
    type_into(writer, repeating[..cut])
    earlier.close()
    _ = succeed("status")
    type_into(writer, repeating[cut..])
    writer.close()
    expect not succeed("log").contains("by hand")
    expect config.parse(read_file("config") else "") == config.parse(repeating)
  })
}
