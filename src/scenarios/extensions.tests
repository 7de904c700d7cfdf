// A trial that's given a new deadline keeps to it.
import io
import sim
import tasks
import server/scenarios {
  CommandResult, main_host, read_file, run_command, start_command, wait, write_file,
}
import ../main as program
import ./machine {
  boot_id, each_editor, in_folder, kill_at_each_operation, on_machine, on_trial, original,
  run_after_editor, start_trial, succeed, summaries,
}

type Tenths = Int where 1 <= it <= 60
type Extensions = List<(Tenths, Tenths)> where it.size <= 6

test "a trial is extended, unless it's held, permanent or not there" with scenarios {
  in_folder(() => {
    write_file("config", "interface eth0 mtu = 1500\n")
    _ = succeed("start --for 1m 'interface eth0 mtu = 9000'")
    expect succeed("extend 1 90m")
      == "Trial 1 has a new deadline. Confirm it within 1h30m, or lose it.\n"
    edited = "interface eth0 mtu = 9100\n"
    write_file("config", edited)
    refusal = "trial: change 2 is held, so it has no deadline of its own\n"
    expect run_command("extend 2 2h") == CommandResult { exit_code: 1, stderr: refusal }
    for arguments in ["1 soon", "1", "1 0s", "1 -5m", "1 20", "0 1h", "1 1h 1h"] {
      wrong = run_command("extend {arguments}")
      expect wrong.exit_code == 2 and wrong.stdout == ""
    }

    expect succeed("confirm 1").lines() == [
      "Confirmed: change 1 is permanent.",
      "No longer held, and now permanent: 2.",
      "But change 2 has since set interface eth0 mtu = 9100.",
    ]

    expect run_command("extend 1 2h") == CommandResult {
      exit_code: 1,
      stderr: "trial: change 1 is permanent, so it has no deadline\n",
    }

    expect run_command("extend 3 2h")
      == CommandResult { exit_code: 1, stderr: "trial: there's no change 3\n" }
    expect read_file("config") == edited
  })
}

test "an extended trial shows its new time, and is undone when that's up" with scenarios {
  in_folder(() => {
    started = succeed(start_trial).cut('\n').1 else panic("it shows the change")
    for _ in 0..3 {
      wait(15s)
      _ = succeed("extend 1 30s")
    }

    wait(500ms)
    expect succeed(each("status", "log")) == started.replace("20s left", "29s left")
    wait(29s)
    expect read_file("config") == on_trial
    wait(600ms)
    expect read_file("config") == original
    late = run_command("extend 1 1h")
    expect late.exit_code == 4 and late == run_command("confirm 1")
  })
}

test "with nobody there, a trial is undone at its latest deadline, be it sooner or later" (
  extensions: Extensions,
) with scenarios {
  run_as_written()
  in_folder(() => {
    _ = succeed(start_trial)
    var deadline = Clock.monotonic() + 20s
    for (pause, length) in extensions {
      wait(min(100ms * pause, deadline - Clock.monotonic() - 50ms))
      _ = succeed("extend 1 {100 * length}ms")
      deadline = Clock.monotonic() + 100ms * length
    }

    wait(deadline - Clock.monotonic() - 50ms)
    expect read_file("config") == on_trial
    wait(100ms)
    expect read_file("config") == original
  })
}

test "when engineers extend a trial at once, it's undone at the deadline that's saved"
    with scenarios {
  in_folder(() => {
    _ = succeed(start_trial)
    sim.set_max_delay(20ms)
    lengths = [10s, 30s, 50s]
    _ = simulate(only: [], () => tasks.map(lengths, length => succeed("extend 1 {length}")))
    saved = read_file(".trial-ledger") else ""
    length = lengths.first_where(it => saved.contains(`"length":` + "{it.ms()}"))
      else panic("one of them won")
    wait(length - 2s)
    expect read_file("config") == on_trial
    wait(3s)
    expect read_file("config") == original
  })
}

test "an extension that stalls across the deadline either wins or is told that it lost"
    with scenarios {
  var outcomes = Set<Int>()
  in_folder(() => {
    for operation in 1..=120 {
      id = succeed(start_trial).words().get(1) else panic("it says which trial")
      wait(19s)
      (result, paused) = sim.pause_at_file_operation(
        operation,
        1m,
        () => run_command("extend {id} 10s"),
        _ => wait(2s),
      )
      wait(7s)
      expect read_file("config") == if result.exit_code == 0 { on_trial } else { original }
      wait(4s)
      expect read_file("config") == original
      outcomes.add(result.exit_code)
      if paused is none { return }
    }

    panic("some operations were left out")
  })

  expect outcomes == Set.of([0, 4])
}

test "waiting for an editor doesn't make an extension late, or shorten it" with scenarios {
  in_folder(() => {
    _ = succeed(start_trial)
    wait(18s)
    expect run_after_editor("extend 1 10s") == 0
    wait(9s)
    expect read_file("config") == on_trial
    wait(2s)
    expect read_file("config") == original
  })
}

test "a hung editor doesn't hold up an extension, whose report has the new time" with scenarios {
  in_folder(() => {
    _ = succeed("start --for 1m mtu=9000")
    _ = succeed("start --for 10s a=1")
    main_host().kill()
    wait(58s)
    _editor = each_editor()
    answer = succeed("extend 1 20m")
    expect summaries(answer) == ["2. Survived: 1."] and answer.contains(": on trial, 20m left\n")
  })
}

test "a trial keeps its deadline and its watcher if a new watcher can't start" with scenarios {
  on_machine(
    [("config", original)],
    _ => if (io.exists("no room") catch _ { true }) { 1 } else { program.main() },
    () => {
      _ = succeed(start_trial)
      write_file("no room", "")
      _ = succeed("extend 1 1m")
      expect run_command("extend 1 1s") == CommandResult {
        exit_code: 1,
        stderr: "trial: a new watcher didn't start, so the trial has the deadline that it had\n",
      }

      wait(49s)  // The command waited 10 s for the watcher.
      expect read_file("config") == on_trial
      wait(2s)
      expect read_file("config") == original
    },
  )
}

test "whatever fails during an extension, a new deadline that was told is kept" with scenarios {
  in_folder(() => {
    _ = succeed(start_trial)
    began = Clock.monotonic()
    is_told = simulate(() => run_command("extend 1 2m")).stdout.contains("new deadline")
    main_host().power_loss()
    write_file(boot_id, "second\n")

    // After some faults `simulate` waits for the watcher, until the trial has expired.
    wait(began + 119s - Clock.monotonic())
    _ = succeed("status")
    if is_told and Clock.monotonic() < began + 2m { expect read_file("config") == on_trial }
    wait(2m)
    expect read_file("config") == original
  })
}

test "wherever a shortening is killed, the trial is undone at the deadline that it's left with"
    with scenarios {
  set_time_limit(120s)
  run_as_written()
  in_folder(() => {
    _ = succeed(start_trial)
    wait(2.5s)  // By now the watcher is idle, so the operations that are counted are the command's.
    command = start_command("extend 1 5s")
    kill_at_each_operation(command, limit: 200)
    wait(4s)
    is_saved = (read_file(".trial-ledger") else "").contains(`"length":5000`)
    expect read_file("config") == on_trial and (is_saved or command.exit_code() != 0)
    wait(2s)
    expect read_file("config") == if is_saved { original } else { on_trial }
    wait(12s)
    expect read_file("config") == original
  })
}
