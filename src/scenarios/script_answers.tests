// With a script, what the commands wait for, and what they then say.
import sim
import tasks
import server/scenarios { CommandResult, read_file, run_command, start_command, wait, write_file }
import ./machine { succeed }
import ./script_stand_in { given, original, start, with_mtu, with_script }

test "as trials and undos succeed or fail to load, the exit code, config and the system agree"
    with scenarios {
  with_script(() => {
    (first, second, third) =
      ("interface eth0 mtu = 9000", "interface eth0 mtu = 9100", "interface eth0 mtu = 9200")
    write_file("config", "interface eth0 mtu = 1500\n")
    cases: List<(Text, Text, Int, Text, Text, Text)> = [
      ("start '{first}'", "0", 0, "", first, first),
      ("start 'interface eth1 mtu = 99999'", "0", 5, "range", first, first),
      ("confirm 2", "0", 4, "", first, first),
      ("confirm 1", "0", 0, "", first, first),
      ("start '{second}'", "0", 0, "", second, second),
      ("undo 3", "down", 5, "unreachable", first, second),
      ("status", "down", 5, "unreachable", first, second),
      ("start '{third}'", "0", 0, "", third, third),
    ]

    for (arguments, daemon, exit_code, error, in_config, running) in cases {
      write_file("daemon", daemon)
      result = run_command(arguments)
      expect result.exit_code == exit_code and result.stderr.contains(error)
      expect read_file("config") == "{in_config}\n" and read_file("running") == "{running}\n"
      if arguments == "confirm 1" {
        expect result.stdout == "Confirmed: change 1 is permanent.\n"
      }
    }
  })
}

test "a trial is answered at once, and can only be confirmed after a run that outlives its author"
    with scenarios {
  with_script(() => {
    write_file("daemon", "10")
    author = start_command("start mtu=9000")
    wait(1s)
    answer = author.stdout()
    expect answer.starts_with("Trial 1 has started.") and author.exit_code() is none
    expect run_command("confirm 1") == CommandResult {
      exit_code: 1,
      stderr: "trial: change 1 hasn't been applied yet, so it can't be confirmed\n",
    }

    is_cut_off = each(false, true)
    if is_cut_off { author.signal(:hup) }
    wait(10s)
    if not is_cut_off {
      expect author.exit_code() == 0 and author.stdout() == "{answer}Applied.\n"
    }

    _ = succeed("confirm 1")
    expect given() == [with_mtu(9000)]
  })
}

test "a trial that can't be applied goes with what relies on it, and its author is told why"
    with scenarios {
  with_script(() => {
    write_file("daemon", "2")
    author = start_command("start mtu=99999 'policy NEW = deny'")
    wait(1s)
    write_file("config", (read_file("config") else "").replace("OLD", "NEW") + "ntp = tick\n")
    is_restored = each(true, false)
    if not is_restored { write_file("daemon", "down") }
    expect author.wait_for_exit(1m) == 5
    expect author.stdout()
      .contains("\nChange 1 was undone, because it couldn't be applied.\n\nUndone at ")
    expect author.stdout().contains(": 1, 2. Survived: 3.\n")
    restoring: Text = if is_restored {
      "the system has been restored"
    } else {
      "restoring the system failed, and is tried every 5s: apply exited with 1\nthe daemon is unreachable"
    }

    expect author.stderr()
      == "trial: change 1 couldn't be applied: apply exited with 1\nmtu out of range\ntrial: {restoring}\n"
    expect given()[1..] == ["{original}ntp = tick\n"]
    expect run_command("status").exit_code == if is_restored { 0 } else { 5 }
  })
}

test "an author is told if the trial is undone during its run, and then the undo is applied"
    with scenarios {
  with_script(() => {
    write_file("daemon", "10")
    mtu = each(9000, 99999)
    author = start_command("start --for 3s mtu={mtu}")
    wait(1s)
    is_canceled = each(true, false)
    undo = if is_canceled { start_command("undo 1") } else { none }
    expect author.wait_for_exit(2.5s) == 4 and read_file("config") == original
    how = if is_canceled {
      "undone on request"
    } else {
      "undone, because it wasn't confirmed in time"
    }

    expect author.stdout().contains("\nChange 1 was {how}.\n")
    wait(15s)
    if undo is some(process) {
      expect process.stdout().starts_with("Change 1 was") and process.exit_code() is none
    }

    wait(5s)
    if undo is some(process) {
      expect process.stdout().ends_with("\nApplied.\n") and process.exit_code() == 0
    }

    expect given() == [with_mtu(mtu), original] and read_file("running") == original
  })
}

test "an undo that's repeated after a failure waits for the next try" with scenarios {
  with_script(() => {
    start("mtu=9000")
    write_file("daemon", "down")
    for _ in 0..2 { expect run_command("undo 1").exit_code == 5 }
    write_file("daemon", "0")
    for _ in 0..2 { expect succeed("undo 1").ends_with("\nApplied.\n") }
    expect given() == [with_mtu(9000), original, original, original]
  })
}

test "a trial and its clock only begin once the run before it has ended" with scenarios {
  with_script(() => {
    write_file("daemon", "20")
    _ = start_command("start a=1")
    wait(1s)
    write_file("daemon", "0")
    second = start_command("start --for 5s mtu=9000")
    _ = succeed("start --dry-run b=1")
    wait(18s)
    expect second.stdout() == "" and read_file("config") == "{original}a = 1\n"
    expect second.wait_for_exit(2s) == 0
    wait(4s)
    _ = succeed("confirm 2")
  })
}

test "of engineers who start at once, only those with bad trials lose them" with scenarios {
  set_time_limit(120s)
  with_script(() => {
    write_file("daemon", "1")
    sim.set_max_delay(200ms)
    edits: List<Text> = ["'port a mtu = 99999'", "ntp=tick", "'port b mtu = 99999'", "dns=near"]
    codes = simulate(only: [], () => tasks.map(edits, it => run_command("start {it}").exit_code))
    expect codes == [5, 0, 5, 0] and given().size == 6
    expect read_file("running") == read_file("config")
  })
}

test "an author isn't kept waiting by a full disk, and the trial isn't kept unapplied"
    with scenarios {
  with_script(() => {
    write_file("daemon", "2")
    author = start_command("start mtu=9000")
    wait(1s)
    scenarios.set_disk_fault(:full)
    expect author.wait_for_exit(1m) == 1 and run_command("confirm 1").exit_code == 1
    scenarios.set_disk_fault(:ok)
    wait(10s)

    // The first run's success couldn't be saved, and the next had no room for its copy.
    expect run_command("confirm 1").stdout.contains("undone, because it couldn't be applied")
    expect (read_file(".trial-ledger") else "").contains("apply couldn't be run")
    expect read_file("config") == original and read_file("running") == original
  })
}

test "a trial that couldn't be applied is too late to extend" with scenarios {
  with_script(() => {
    failed = run_command("start 'interface eth0 mtu = 99999'")
    expect failed.exit_code == 5 and failed.stderr.contains("range")
    late = run_command("extend 1 2h")
    expect late.exit_code == 4 and late == run_command("confirm 1")
  })
}

test "an extension makes no run due, and doesn't wait for the trial's own" with scenarios {
  with_script(() => {
    write_file("daemon", "10")
    author = start_command("start --for 5s mtu=9000")
    wait(1s)
    expect start_command("extend 1 1m").wait_for_exit(500ms) == 0
    expect run_command("confirm 1").exit_code == 1 and author.wait_for_exit(10s) == 0
    _ = succeed("extend 1 1h")
    expect succeed("status").starts_with("change 1 ")
    wait(2m)
    expect given() == [with_mtu(9000)]
  })
}
