// When the script is run, even with nobody there or after a crash.
import server/scenarios { read_file, run_command, start_command, wait, write_file }
import ./machine { kill_at, succeed }
import ./script_stand_in { given, original, start, with_mtu, with_script }

test "a trial, an expiry and an edit by hand each have one run, and nothing else has"
    with scenarios {
  with_script(() => {
    expect succeed("status") == "Nothing is on trial.\n"
    start("--for 1m mtu=9000")
    wait(1m)
    write_file("config", with_mtu(1400))
    expect succeed("status").starts_with("Not applied yet.\nNothing is on trial.\n")
    wait(1s)
    start("mtu=9100")
    write_file("config", "{with_mtu(9100)}# jumbo\n")
    for arguments in ["confirm 3", "start --dry-run a=1", "log"] { _ = succeed(arguments) }
    wait(1m)
    expect given() == [with_mtu(9000), original, with_mtu(1400), with_mtu(9100)]
    expect succeed("status").starts_with("Nothing is on trial.\n")
    expect read_file(".trial-runner") is none and read_file(".trial-watcher-0") is none
  })
}

test "adding the script runs nothing, and earlier trials count as applied" with scenarios {
  with_script(() => {
    scenarios.remove_file("apply")
    id = succeed("start mtu=9000").words().get(1) else panic("it says which trial")
    write_file("apply", "")
    expect succeed("status").starts_with("change {id} ")
    _ = succeed("confirm {id}")
    wait(1m)
    expect given().is_empty()
  })
}

test "a failed run is tried every 5 s with nobody there, and undoes nothing" with scenarios {
  with_script(() => {
    start("--for 1h a=1")
    start("--for 10s mtu=9000")
    write_file("daemon", "down")
    wait(32s)
    expect given()[2..] == List.filled(5, "{original}a = 1\n")
    status = run_command("status")
    expect status.exit_code == 5 and status.stdout.starts_with("Not applied yet.\nchange 1 ")
    expect status.stderr.lines() == [
      "trial: applying the configuration failed, and is tried every 5s: apply exited with 1",
      "the daemon is unreachable",
    ]

    write_file("daemon", "0")
    wait(5.5s)
    expect read_file("running") == "{original}a = 1\n" and succeed("status").starts_with("change 1")
  })
}

test "a script that hangs holds up no command and no expiry" with scenarios {
  with_script(() => {
    start("--for 5s mtu=9000")
    start("--for 1h a=1")
    write_file("daemon", "9999")
    write_file("config", "{with_mtu(9000)}a = 1\nb = 1\n")
    began = Clock.monotonic()
    for arguments in ["status", "log", "confirm 2"] { _ = succeed(arguments) }
    expect Clock.monotonic() - began < 500ms
    wait(5s)
    expect read_file("config") == "{original}a = 1\nb = 1\n" and given().size == 3
    write_file("daemon", "0")
    wait(26s)
    expect read_file("running") == read_file("config") and given().size == 4
  })
}

test "whatever fails during an expiry and its run, the restored configuration is applied"
    with scenarios {
  set_time_limit(120s)
  with_script(() => {
    start("--for 20s mtu=9000")
    wait(18s)
    simulate(() => wait(3s))
    _ = run_command("status")
    wait(40s)
    expect read_file("running") == original and read_file("config") == original
    expect succeed("status").starts_with("Nothing is on trial.")
  })
}

test "whatever fails during a start, a trial is only confirmed if it was applied" with scenarios {
  set_time_limit(120s)
  with_script(() => {
    mtu = each(9000, 99999)
    started = simulate(() => run_command("start --for 1m mtu={mtu}"))
    if started.exit_code == 0 { expect given().has(with_mtu(9000)) }
    is_confirmed = run_command("confirm 1").exit_code == 0
    if is_confirmed { expect given().has(with_mtu(9000)) }
    wait(2m)
    expect read_file("config") == if is_confirmed { with_mtu(9000) } else { original }
    expect read_file("running") == read_file("config")
  })
}

test "wherever an undo is killed, the running system ends up as the file is, with nobody there"
    with scenarios {
  set_time_limit(120s)
  run_as_written()
  with_script(() => {
    start("--for 1h mtu=9000")
    wait(2.5s)  // By now the watcher is idle, so the operations that are counted are the undo's.
    undo = start_command("undo 1")
    operation = each(1..=250)
    _ = kill_at(undo, operation)
    wait(3s)
    expect read_file("running") == read_file("config")

    // So no operation up to the undo's save was left out.
    if operation == 250 { expect undo.stdout().starts_with("Change 1 was undone") }
  })
}
