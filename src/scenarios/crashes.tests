// A kill, a power cut or a failing disk never leaves half a change, or a forgotten trial.
import server/scenarios { main_host, read_file, run_command, start_command, wait }
import ./machine {
  append, confirmed, in_folder, kill_at_each_operation, on_trial, original, start_trial, succeed,
}

test "whatever fails during a start, the trial is whole or absent, and is never forgotten"
    with scenarios {
  in_folder(() => {
    // After some faults `simulate` waits for the watcher, so the file is looked at before that.
    (started, contents) = simulate(() => (run_command(start_trial), read_file("config")))
    expect contents == on_trial or (contents == original and started.exit_code != 0)
    wait(21s)
    _ = succeed("status")
    expect read_file("config") == original
  })
}

test "an author who is killed at any point leaves nothing that the watcher won't undo"
    with scenarios {
  in_folder(() => {
    author = start_command(start_trial)
    kill_at_each_operation(author, limit: 250)
    wait(21s)
    expect read_file("config") == original
  })
}

test "whatever fails during a confirmation, the answer is true and stays true" with scenarios {
  in_folder(() => {
    _ = succeed(start_trial)
    first = simulate(() => run_command("confirm 1")).exit_code
    wait(21s)
    second = run_command("confirm 1").exit_code
    if first is 0 | 4 { expect second == first }
    main_host().power_loss()
    expect run_command("confirm 1").exit_code == second
    expect (second, read_file("config") else "") == (0, confirmed)
      or (second, read_file("config") else "") == (4, original)
  })
}

test "whatever fails during an expiry, the next command finishes it and keeps a later edit"
    with scenarios {
  in_folder(() => {
    _ = succeed(start_trial)
    wait(19s)
    simulate(() => wait(2s))
    append("ntp = tick\n")
    expect run_command("confirm 1").exit_code == 4
    expect read_file("config") == "{original}ntp = tick\n"
  })
}
