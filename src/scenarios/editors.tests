// An editor is waited for, but not for ever, and its edit isn't lost.
import sim
import tasks
import server/scenarios { CommandResult, read_file, run_command, wait, write_file }
import ./machine {
  append, confirmed, each_editor, in_folder, lock_folder, on_trial, original, run_after_editor,
  start_trial, succeed,
}

test "an edit by hand during an undo is kept, whenever it lands" with scenarios {
  in_folder(() => {
    for operation in 1..=120 {
      write_file("config", original)
      id = succeed(start_trial).words().get(1) else panic("it says which trial")

      // By now the watchers are idle, so the operations that are counted are the undo's.
      wait(2.5s)
      (_, edited) = sim.pause_at_file_operation(
        operation,
        1m,
        () => run_command("undo {id}"),
        _ => append("ntp = tick\n"),
      )

      if edited is none { return }
      _ = succeed("undo {id}")
      expect read_file("config") == "{original}ntp = tick\n"
    }

    panic("some operations were left out")
  })
}

test "waiting for an editor doesn't make a confirmation late" with scenarios {
  in_folder(() => {
    _ = succeed(start_trial)
    wait(18s)
    expect run_after_editor("confirm 1") == 0
    wait(1m)
    expect read_file("config") == confirmed
  })
}

test "waiting for an editor doesn't shorten a new trial" with scenarios {
  in_folder(() => {
    expect run_after_editor(start_trial) == 0
    wait(19s)
    expect read_file("config") == on_trial
    wait(2s)
    expect read_file("config") == original
  })
}

test "no trial starts on a file that may be half written" with scenarios {
  in_folder(() => {
    _editor = each_editor()
    expect run_command(start_trial) == CommandResult {
      exit_code: 1,
      stderr: "trial: someone is still editing config, so no trial can start\n",
    }

    expect read_file("config") == original
  })
}

test "an editor that never finishes doesn't hold up an expiry, an undo or a confirmation"
    with scenarios {
  in_folder(() => {
    _ = succeed(start_trial)
    wait(18s)
    _editor = each_editor()
    (arguments, expected) = each(("", original), ("undo 1", original), ("confirm 1", confirmed))
    if arguments.is_empty() { wait(7.1s) } else { _ = succeed(arguments) }
    expect read_file("config") == expected
  })
}

test "four confirmations in good time all win, though someone has left an editor open"
    with scenarios {
  in_folder(() => {
    for n in 1..=4 { _ = succeed("start --for 12s port{n}=p{n}") }
    wait(2s)
    _editor = lock_folder()
    expect tasks.map_index(4, n => run_command("confirm {n + 1}").exit_code) == [0, 0, 0, 0]
  })
}

test "however many commands meet a hung editor, their waits don't add up" with scenarios {
  set_time_limit(120s)
  in_folder(() => {
    _ = succeed("start --for 1h 'mtu = 9000'")
    wait(2.5s)
    _editor = each_editor()
    (count, gap) = (each(1, 3, 8), each(0s, 700ms))
    (arguments, exit_code) = each(("status", 0), ("confirm 1", 0), ("undo 1", 0), ("start a=1", 1))
    last_arrival = Clock.monotonic() + gap * (count - 1)
    codes = tasks.map_index(count, n => {
      wait(gap * n)
      run_command(arguments).exit_code
    })

    // Besides the one wait, each has a moment for its work.
    expect Clock.monotonic() - last_arrival < 5s + 400ms * count
    expect codes.all(code => code == exit_code)
  })
}

test "behind a hung editor, a confirmation and an undo still take turns" with scenarios {
  in_folder(() => {
    _ = succeed("start --for 1h 'mtu = 9000' 'no import'")
    _editor = each_editor()
    sim.set_max_delay(200ms)
    commands: List<Text> = ["confirm 1", "undo 1"]
    codes = simulate(only: [], () => tasks.map_index(2, n => run_command(commands[n]).exit_code))
    expect (codes, read_file("config") else "") == ([0, 1], confirmed)
      or (codes, read_file("config") else "") == ([4, 0], original)
  })
}

test "an editor that was overtaken can't save an undone trial back, but keeps what's unrelated"
    with scenarios {
  in_folder(() => {
    _ = succeed("start --for 20s 'policy NEW = deny' 'no mtu'")
    editor = lock_folder()
    buffer = (read_file("config") else "").replace("OLD", "NEW") + "ntp = tick\n"
    if each(true, false) { wait(1m) } else { _ = succeed("undo 1") }
    expect read_file("config") == original

    // It saves, and a little later it saves again and quits.
    write_file("config", buffer)
    wait(2s)
    expect read_file("config") == "{original}ntp = tick\n"
    write_file("config", buffer)
    _ = take editor
    wait(2s)
    expect read_file("config") == "{original}ntp = tick\n" and read_file(".trial-watcher-0") is none

    // From then on, the same edit is taken to be meant.
    write_file("config", buffer)
    _ = succeed("status")
    expect read_file("config") == "# backbone\nimport = NEW\npolicy NEW = deny\nntp = tick\n"
  })
}
