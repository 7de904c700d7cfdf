// A trial that isn't confirmed in time is undone, with nobody there.
import sim
import server/scenarios {
  CommandResult, main_host, move_clock, read_file, run_command, wait, write_file,
}
import ./machine { confirmed, in_folder, on_machine, on_trial, original, start_trial, succeed }

test "the watcher undoes a trial at its deadline, whatever the date is set to" with scenarios {
  in_folder(() => {
    _ = succeed("start --for 1m 'mtu = 9000' 'no import'")
    move_clock(each(0s, -24h, 24h))
    wait(59s)
    expect read_file("config") != original and read_file(".trial-watcher-1") == ""
    wait(1.1s)
    expect read_file("config") == original and read_file(".trial-watcher-1") is none
    expect succeed("status").contains("Undone at")
  })
}

test "with its watcher dead, a trial is undone by any later command" with scenarios {
  in_folder(() => {
    _ = succeed("start --for 1m 'mtu = 9000'")
    main_host().kill()
    wait(2m)
    expect read_file("config") != original
    expect run_command(each("status", "log", "confirm 1", "confirm 9")).stdout.contains("Undone at")
    expect read_file("config") == original
  })
}

test "a watcher that has died, or lost its lock file, is replaced" with scenarios {
  in_folder(() => {
    _ = succeed("start --for 1m 'mtu = 9000'")
    if each(true, false) {
      main_host().kill()
      _ = succeed("status")
    } else {
      scenarios.remove_file(".trial-watcher-1")
    }

    wait(61s)
    expect read_file("config") == original
  })
}

test "a trial whose watcher can't start changes nothing" with scenarios {
  on_machine(
    [("config", original)],
    _ => 1,
    () => {
      expect run_command("start 'mtu = 9000'") == CommandResult {
        exit_code: 1,
        stderr: "trial: its watcher didn't start, so neither has the trial\n",
      }

      expect read_file("config") == original and succeed("log") == ""
    },
  )
}

test "a watcher keeps trying while the disk is full, and it's still too late to confirm"
    with scenarios {
  in_folder(() => {
    _ = succeed("start --for 1m 'mtu = 9000'")
    scenarios.set_disk_fault(:full)
    wait(70s)
    expect run_command("confirm 1").exit_code == 1
    scenarios.set_disk_fault(:ok)
    wait(2s)
    expect read_file("config") == original and run_command("confirm 1").exit_code == 4
  })
}

test "a trial is undone once an editor puts back the file that it had moved aside" with scenarios {
  in_folder(() => {
    _ = succeed(start_trial)
    scenarios.remove_file("config")
    wait(1m)
    write_file("config", on_trial)
    wait(2s)
    expect read_file("config") == original
  })
}

test "a trial is undone on a file system that can't swap" with scenarios {
  in_folder(() => {
    main_host().edit_disk((edit disk) => disk.supports_swaps = false)
    _ = succeed(start_trial)
    expect read_file("config") == on_trial
    wait(21s)
    expect read_file("config") == original
  })
}

test "a confirmation that stalls across the deadline either wins or is told that it lost"
    with scenarios {
  var outcomes = Set<Int>()
  in_folder(() => {
    for operation in 1..=120 {
      write_file("config", original)
      id = succeed(start_trial).words().get(1) else panic("it says which trial")
      wait(19s)
      (result, paused) =
        sim.pause_at_file_operation(operation, 1m, () => run_command("confirm {id}"), _ => wait(2s))
      wait(2s)
      expect read_file("config") == if result.exit_code == 0 { confirmed } else { original }
      outcomes.add(result.exit_code)
      if paused is none { return }
    }

    panic("some operations were left out")
  })

  expect outcomes == Set.of([0, 4])
}
