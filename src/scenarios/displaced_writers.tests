// When the file is replaced under a writer, what that writes later is carried over.
import io
import sim
import server/scenarios { main_host, read_file, run_command, start_command, wait }
import ../config
import ./machine {
  in_folder, kill_at_each_operation, open_writer, original, stall_after, start_trial, succeed,
  type_into,
}

test "what a writer adds before and after an expiry is kept, as is a trial made meanwhile"
    with scenarios {
  in_folder(() => {
    _ = succeed(start_trial)
    writer = open_writer()
    type_into(writer, "ntp = tick\n")
    wait(1m)
    _ = succeed("start --for 1h 'dns = near'")
    type_into(writer, "# late\nlog = far\n")
    writer.close()
    wait(2s)
    expect read_file("config") == "{original}ntp = tick\ndns = near\n# late\nlog = far\n"
    expect read_file(".trial-watcher-0") is none
    _ = succeed("undo 3")
    expect read_file("config") == "{original}ntp = tick\n# late\nlog = far\n"
  })
}

test "a writer that opens the file at any point of an undo loses nothing" with scenarios {
  run_as_written()
  in_folder(() => {
    _ = succeed(start_trial)
    wait(2.5s)
    operation = each(1..=200)
    (_, opened) =
      sim.pause_at_file_operation(operation, 1m, () => run_command("undo 1"), _ => open_writer())
    writer = take opened else return
    expect operation < 200  // So no operation was left out.
    type_into(writer, "ntp = tick\n")
    writer.close()
    _ = succeed("undo 1")
    expect read_file("config") == "{original}ntp = tick\n"
  })
}

test "a displaced writer's lines are all that changes when it closes" with scenarios {
  in_folder(() => {
    _ = succeed(start_trial)
    writer = open_writer()
    wait(1m)
    mtu = each("mtu = 1500\n", "mtu = 9000\n", "mtu = 1400\n", "")
    edited = "# backbone\n{mtu}{each("import = OLD\n", "import = NEW\n", "")}"
    main_host().run_function(() => io.save("config", edited))
    if each(false, true) { _ = succeed("status") }
    late = each("", "log = far\n")
    type_into(writer, late)
    writer.close()
    if each(false, true) { _ = succeed("status") } else { wait(2s) }
    expect read_file("config") == "{edited}{late}"
  })
}

test "an edit that's made on purpose isn't undone when a long-displaced writer goes"
    with scenarios {
  in_folder(() => {
    _ = succeed("start --for 20s 'mtu = 9000'")
    writer = open_writer()
    wait(1m)
    redone = original.replace("1500", "9000")
    main_host().run_function(() => io.save("config", redone))
    wait(10m)
    expect read_file("config") == redone
    writer.close()
    wait(2s)
    expect read_file("config") == redone
  })
}

test "a writer that stalls halfway through an old copy can't bring an undone trial back"
    with scenarios {
  in_folder(() => {
    // Undoing the first replaces the file. The second hasn't been written yet, so that doesn't.
    (edits, rest) = each(("mtu=9000", "mtu = 9000\n"), ("dns=near", "mtu = 1500\ndns = near\n"))
    _ = succeed("start --for 20s {edits}")
    if each(false, true) { _ = succeed("start --for 40s 'import = NEW'") }
    wait(2.5s)
    writer = stall_after("# backbone\n")
    wait(1m)
    type_into(writer, "{rest}import = OLD\nntp = tick\n")
    writer.close()
    wait(2s)
    expect config.parse(read_file("config") else "") == config.parse("{original}ntp = tick")
  })
}

test "a writer's lines are kept, wherever the undo that displaces it is killed" with scenarios {
  run_as_written()  // Shorter tests try the same commands on damaged files.
  in_folder(() => {
    _ = succeed(start_trial)
    wait(2.5s)  // By now the watcher is idle, so the operations that are counted are the undo's.
    writer = open_writer()
    type_into(writer, "ntp = tick\n")
    undo = start_command("undo 1")
    wait(4.98s)
    kill_at_each_operation(undo, limit: 200)
    type_into(writer, "log = far\n")
    writer.close()
    _ = succeed("undo 1")
    expect read_file("config") == "{original}ntp = tick\nlog = far\n"
  })
}

test "whatever fails while a writer's lines are carried over, they end up there once"
    with scenarios {
  set_time_limit(120s)
  in_folder(() => {
    _ = succeed(start_trial)
    writer = open_writer()
    wait(1m)
    type_into(writer, "# late\nlog = far\n")
    main_host().run_function(() => writer.sync())
    writer.close()
    _ = simulate(() => run_command("status"))
    _ = succeed("status")
    expect read_file("config") == "{original}# late\nlog = far\n"
  })
}
