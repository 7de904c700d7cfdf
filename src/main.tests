// These tests run the real main on a simulated machine.
import io
import sim
import tasks
import server/scenarios { CommandResult, main_host, read_file, run_command, wait, write_file }
import ./config
import ./scenarios/machine {
  append, confirmed, each_editor, in_folder, kill_at_each_operation, lock_folder, on_trial,
  open_writer, original, run_after_editor, stall_after, start_trial, succeed, type_into,
}

test "an edit by hand during an undo is kept, whenever it lands" with scenarios {
  in_folder(() => {
    for operation in 1..=120 {
      write_file("config", original)
      id = succeed(start_trial).words().get(1) else panic("it says which trial")

      // By now the watchers are idle, so the operations that are counted are the undo's.
      wait(2.5s)
      (_, edited) = sim.pause_at_file_operation(
        operation,
        1m,
        () => run_command("undo {id}"),
        _ => append("ntp = tick\n"),
      )

      if edited is none { return }
      _ = succeed("undo {id}")
      expect read_file("config") == "{original}ntp = tick\n"
    }

    panic("some operations were left out")
  })
}

test "waiting for an editor doesn't make a confirmation late" with scenarios {
  in_folder(() => {
    _ = succeed(start_trial)
    wait(18s)
    expect run_after_editor("confirm 1") == 0
    wait(1m)
    expect read_file("config") == confirmed
  })
}

test "waiting for an editor doesn't shorten a new trial" with scenarios {
  in_folder(() => {
    expect run_after_editor(start_trial) == 0
    wait(19s)
    expect read_file("config") == on_trial
    wait(2s)
    expect read_file("config") == original
  })
}

test "an editor that never finishes doesn't hold up an expiry, an undo or a confirmation"
    with scenarios {
  in_folder(() => {
    _ = succeed(start_trial)
    wait(18s)
    _editor = each_editor()
    (arguments, expected) = each(("", original), ("undo 1", original), ("confirm 1", confirmed))
    if arguments.is_empty() { wait(7.1s) } else { _ = succeed(arguments) }
    expect read_file("config") == expected
  })
}

test "no trial starts on a file that may be half written" with scenarios {
  in_folder(() => {
    _editor = each_editor()
    expect run_command(start_trial) == CommandResult {
      exit_code: 1,
      stderr: "trial: someone is still editing config, so no trial can start\n",
    }

    expect read_file("config") == original
  })
}

test "what a writer adds before and after an expiry is kept, as is a trial made meanwhile"
    with scenarios {
  in_folder(() => {
    _ = succeed(start_trial)
    writer = open_writer()
    type_into(writer, "ntp = tick\n")
    wait(1m)
    _ = succeed("start --for 1h 'dns = near'")
    type_into(writer, "# late\nlog = far\n")
    writer.close()
    wait(2s)
    expect read_file("config") == "{original}ntp = tick\ndns = near\n# late\nlog = far\n"
    expect read_file(".trial-watcher-0") is none
    _ = succeed("undo 3")
    expect read_file("config") == "{original}ntp = tick\n# late\nlog = far\n"
  })
}

test "a writer's lines are kept, wherever the undo that displaces it is killed" with scenarios {
  run_as_written()  // Shorter tests try the same commands on damaged files.
  in_folder(() => {
    _ = succeed(start_trial)
    wait(2.5s)  // By now the watcher is idle, so the operations that are counted are the undo's.
    writer = open_writer()
    type_into(writer, "ntp = tick\n")
    undo = scenarios.start_command("undo 1")
    wait(4.98s)
    kill_at_each_operation(undo, limit: 200)
    type_into(writer, "log = far\n")
    writer.close()
    _ = succeed("undo 1")
    expect read_file("config") == "{original}ntp = tick\nlog = far\n"
  })
}

test "whatever fails while a writer's lines are carried over, they end up there once"
    with scenarios {
  set_time_limit(120s)
  in_folder(() => {
    _ = succeed(start_trial)
    writer = open_writer()
    wait(1m)
    type_into(writer, "# late\nlog = far\n")
    main_host().run_function(() => writer.sync())
    writer.close()
    _ = simulate(() => run_command("status"))
    _ = succeed("status")
    expect read_file("config") == "{original}# late\nlog = far\n"
  })
}

test "behind a hung editor, a confirmation and an undo still take turns" with scenarios {
  in_folder(() => {
    _ = succeed("start --for 1h 'mtu = 9000' 'no import'")
    _editor = each_editor()
    sim.set_max_delay(200ms)
    commands: List<Text> = ["confirm 1", "undo 1"]
    codes = simulate(only: [], () => tasks.map_index(2, n => run_command(commands[n]).exit_code))
    expect (codes, read_file("config") else "") == ([0, 1], confirmed)
      or (codes, read_file("config") else "") == ([4, 0], original)
  })
}

test "an editor that was overtaken can't save an undone trial back, but keeps what's unrelated"
    with scenarios {
  in_folder(() => {
    _ = succeed("start --for 20s 'policy NEW = deny' 'no mtu'")
    editor = lock_folder()
    buffer = (read_file("config") else "").replace("OLD", "NEW") + "ntp = tick\n"
    if each(true, false) { wait(1m) } else { _ = succeed("undo 1") }
    expect read_file("config") == original

    // It saves, and a little later it saves again and quits.
    write_file("config", buffer)
    wait(2s)
    expect read_file("config") == "{original}ntp = tick\n"
    write_file("config", buffer)
    _ = take editor
    wait(2s)
    expect read_file("config") == "{original}ntp = tick\n" and read_file(".trial-watcher-0") is none

    // From then on, the same edit is taken to be meant.
    write_file("config", buffer)
    _ = succeed("status")
    expect read_file("config") == "# backbone\nimport = NEW\npolicy NEW = deny\nntp = tick\n"
  })
}

test "a writer that stalls halfway through an old copy can't bring an undone trial back"
    with scenarios {
  in_folder(() => {
    // Undoing the first replaces the file. The second hasn't been written yet, so that doesn't.
    (edits, rest) = each(("mtu=9000", "mtu = 9000\n"), ("dns=near", "mtu = 1500\ndns = near\n"))
    _ = succeed("start --for 20s {edits}")
    if each(false, true) { _ = succeed("start --for 40s 'import = NEW'") }
    wait(2.5s)
    writer = stall_after("# backbone\n")
    wait(1m)
    type_into(writer, "{rest}import = OLD\nntp = tick\n")
    writer.close()
    wait(2s)
    expect config.parse(read_file("config") else "") == config.parse("{original}ntp = tick")
  })
}

test "a writer that opens the file at any point of an undo loses nothing" with scenarios {
  run_as_written()
  in_folder(() => {
    _ = succeed(start_trial)
    wait(2.5s)
    operation = each(1..=200)
    (_, opened) =
      sim.pause_at_file_operation(operation, 1m, () => run_command("undo 1"), _ => open_writer())
    writer = take opened else return
    expect operation < 200  // So no operation was left out.
    type_into(writer, "ntp = tick\n")
    writer.close()
    _ = succeed("undo 1")
    expect read_file("config") == "{original}ntp = tick\n"
  })
}

test "permanent lines that a slow writer hadn't reached don't go with a trial" with scenarios {
  in_folder(() => {
    rest = "policy PEERS = permit\nwest import = PEERS\n"
    write_file("config", "east import = OLD\n{rest}")
    _ = succeed("start 'east import = PEERS'")
    writer = stall_after("east import = PEERS\n")
    _ = succeed("status")
    type_into(writer, rest)
    writer.close()
    _ = succeed("undo 1")
    expect read_file("config") == "east import = OLD\n{rest}"
  })
}

test "wherever a writer stalls, and whatever is done meanwhile, just its own edits are made"
    with scenarios {
  set_time_limit(120s)
  run_as_written()
  in_folder(() => {
    before = "east in = OLD\nport 7 mtu = 15\nlist PEERS = x\nwest in = PEERS\nlog = far\n"
    write_file("config", before)
    trials: List<Text> = ["east in = PEERS", "port 7 speed = 40"]
    for request in trials { _ = succeed("start --for 1h '{request}'") }

    // Its own edits are unrelated to the trials.
    written = without_log_and_with_larger_mtu(read_file("config") else "")
    cut = each(0..written.size)
    writer = stall_after(written[..cut])
    arguments = each("status", "confirm 1", "confirm 2", "undo 1", "undo 2")
    _ = succeed(arguments)
    type_into(writer, written[cut..])
    writer.close()

    var expected = without_log_and_with_larger_mtu(before)
    for at, request in trials {
      if arguments == "confirm {at + 1}" {
        expected.add("{request}\n")
      } else {
        _ = succeed("undo {at + 1}")
      }
    }

    expect config.parse(read_file("config") else "") == config.parse(expected)
    expect succeed("status").starts_with("Nothing is on trial.")
  })
}

fn without_log_and_with_larger_mtu(contents: Str) -> Text {
  contents.replace("log = far\n", "").replace("= 15", "= 90")
}

test "while a writer hangs, a removal by hand only goes with a trial that it relies on"
    with scenarios {
  in_folder(() => {
    write_file("config", "policy OLD = deny\nimport = OLD\nlog = far\n")
    _ = succeed("start --for 20s 'no import'")
    write_file("config", "# removed on trial: import = OLD\n")
    writer = open_writer()
    if each(true, false) { wait(1m) } else { _ = succeed("undo 1") }
    expect read_file("config") == "import = OLD\npolicy OLD = deny\n"

    // There's no telling that the writer won't put the other line back.
    expect run_command("start a=1").stderr.starts_with("trial: someone is still editing")
    writer.close()
    _ = succeed("start a=1")
    expect read_file("config") == "import = OLD\npolicy OLD = deny\na = 1\n"
    expect succeed("log").contains(": permanent\n  - log = far\n")
  })
}

test "a half-written file's missing lines aren't lost, wherever an undo is killed" with scenarios {
  set_time_limit(120s)
  run_as_written()
  in_folder(() => {
    rest = "policy PEERS = permit\nwest import = PEERS\n"
    write_file("config", "mtu = 1500\neast import = OLD\n{rest}")
    for edits in ["mtu=9000", "'east import = PEERS'"] { _ = succeed("start --for 1h {edits}") }
    wait(2.5s)  // By now the watchers are idle, so the operations that are counted are the undo's.
    writer = stall_after("mtu = 9000\neast import = PEERS\n")
    undo = scenarios.start_command("undo 1")
    wait(4.98s)
    kill_at_each_operation(undo, limit: 250)
    _ = succeed("undo 1")
    type_into(writer, rest)
    writer.close()
    _ = succeed("undo 2")
    expect read_file("config") == "mtu = 1500\neast import = OLD\n{rest}"
  })
}

test "four confirmations in good time all win, though someone has left an editor open"
    with scenarios {
  in_folder(() => {
    for n in 1..=4 { _ = succeed("start --for 12s port{n}=p{n}") }
    wait(2s)
    _editor = lock_folder()
    expect tasks.map_index(4, n => run_command("confirm {n + 1}").exit_code) == [0, 0, 0, 0]
  })
}

test "however many commands meet a hung editor, their waits don't add up" with scenarios {
  set_time_limit(120s)
  in_folder(() => {
    _ = succeed("start --for 1h 'mtu = 9000'")
    wait(2.5s)
    _editor = each_editor()
    (count, gap) = (each(1, 3, 8), each(0s, 700ms))
    (arguments, exit_code) = each(("status", 0), ("confirm 1", 0), ("undo 1", 0), ("start a=1", 1))
    last_arrival = Clock.monotonic() + gap * (count - 1)
    codes = tasks.map_index(count, n => {
      wait(gap * n)
      run_command(arguments).exit_code
    })

    // Besides the one wait, each has a moment for its work.
    expect Clock.monotonic() - last_arrival < 5s + 400ms * count
    expect codes.all(code => code == exit_code)
  })
}

test "an edit that's made on purpose isn't undone when a long-displaced writer goes"
    with scenarios {
  in_folder(() => {
    _ = succeed("start --for 20s 'mtu = 9000'")
    writer = open_writer()
    wait(1m)
    redone = original.replace("1500", "9000")
    main_host().run_function(() => io.save("config", redone))
    wait(10m)
    expect read_file("config") == redone
    writer.close()
    wait(2s)
    expect read_file("config") == redone
  })
}

test "a displaced writer's lines are all that changes when it closes" with scenarios {
  in_folder(() => {
    _ = succeed(start_trial)
    writer = open_writer()
    wait(1m)
    mtu = each("mtu = 1500\n", "mtu = 9000\n", "mtu = 1400\n", "")
    edited = "# backbone\n{mtu}{each("import = OLD\n", "import = NEW\n", "")}"
    main_host().run_function(() => io.save("config", edited))
    if each(false, true) { _ = succeed("status") }
    late = each("", "log = far\n")
    type_into(writer, late)
    writer.close()
    if each(false, true) { _ = succeed("status") } else { wait(2s) }
    expect read_file("config") == "{edited}{late}"
  })
}

test "saving the same contents at any point of a command logs nothing, and costs no later edit"
    with scenarios {
  run_as_written()
  in_folder(() => {
    write_file("config", "interface eth0 mtu = 1500\ninterface eth0 speed = auto\n")
    _ = succeed("start --for 1h 'interface eth0 mtu = 9000'")
    same = read_file("config") else ""
    wait(2.5s)  // By now the watcher is idle, so the operations that are counted are the command's.
    operation = each(1..=100)
    (_, opened) =
      sim.pause_at_file_operation(operation, 1m, () => succeed("status"), _ => stall_after(""))
    writer = take opened else return
    expect operation < 100  // So no operation was left out.
    type_into(writer, same)
    writer.close()
    expect not succeed("log").contains("change 2")
    write_file("config", same.replace("auto", "10G"))
    _ = succeed("undo 1")
    expect read_file("config") == "interface eth0 mtu = 1500\ninterface eth0 speed = 10G\n"
  })
}

// Cut short, this has a setting missing, with half of its value, or with only an ignored line.
const repeating = "mtu = 1500\nntp = a\nlog = far\nlog = far\nntp = b\n"

test "whenever a save begins, and wherever it stalls, no part of the file is taken for the whole"
    with scenarios {
  set_time_limit(120s)
  run_as_written()
  in_folder(() => {
    write_file("config", repeating)
    has_ledger = each(true, false)
    if has_ledger { _ = succeed("start --for 1h log=near") }
    same = read_file("config") else ""
    wait(2.5s)  // By now the watcher is idle, so the operations that are counted are the command's.
    (cut, stall) = each((0, 1m), (8, 1m), (19, 1m), (same.size - 8, 1m), (0, 5ms), (8, 15ms))
    command = scenarios.start_command(if has_ledger { "status" } else { "start --for 1h a=1" })
    operation = each(1..=200)
    (_, opened) = sim.pause_at_file_operation(
      operation,
      1m,
      () => command.wait_for_exit(stall),
      _ => (read_file("config") else "", stall_after(same[..cut])),
    )

    (contents, writer) = take opened else return
    expect operation < 200  // So no operation was left out.
    type_into(writer, contents[cut..])
    writer.close()
    _ = command.wait_for_exit(1m)
    expect not succeed("log").contains("by hand")
    _ = run_command("undo 1")
    expect read_file("config") == repeating
  })
}

test "carrying over one writer's lines doesn't take another's half-written file for an edit"
    with scenarios {
  set_time_limit(120s)
  run_as_written()
  in_folder(() => {
    write_file("config", repeating)
    _ = succeed("start --for 1h a=1")
    earlier = open_writer()
    _ = succeed("undo 1")
    type_into(earlier, each("", "# late\n"))
    writer = stall_after("")
    if each(false, true) { _ = succeed("status") }
    cut = each(0..repeating.size)
    type_into(writer, repeating[..cut])
    earlier.close()
    _ = succeed("status")
    type_into(writer, repeating[cut..])
    writer.close()
    expect not succeed("log").contains("by hand")
    expect config.parse(read_file("config") else "") == config.parse(repeating)
  })
}
