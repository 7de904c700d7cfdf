// Moving the script aside and back never leaves a change or an undo unapplied.
import server/scenarios { main_host, read_file, run_command, start_command, wait, write_file }
import ./machine { succeed }
import ./script_stand_in { given, original, set_script_aside, start, with_mtu, with_script }

test "nothing is said to be applied if the script is removed during the run" with scenarios {
  with_script(() => {
    write_file("daemon", "2")
    author = start_command("start mtu=99999")
    wait(1s)
    scenarios.remove_file("apply")
    expect author.wait_for_exit(2s) == 0 and not author.stdout().contains("Applied")
    wait(2s)
    expect read_file(".trial-runner") is none
  })
}

test "an undo that a failing script didn't load is applied once a new one is found" with scenarios {
  with_script(() => {
    start("mtu=9000")
    write_file("daemon", "down")
    expect run_command("undo 1").exit_code == 5
    for _ in 0..each(1, 2) {
      set_script_aside()
      runs = given().size
      wait(each(0s, 1m))
      expect given().size == runs and read_file(".trial-watcher-0") is none
      if each(false, true) { main_host().power_loss() }
      write_file("apply", "")
      status = run_command("status")
      expect status.exit_code == 5 and status.stdout.starts_with("Not applied yet.\n")
      wait(1s)
      expect given()[runs..] == [original]
    }

    write_file("daemon", "0")
    wait(5s)
    expect read_file("running") == original and succeed("status").starts_with("Nothing is on")
  })
}

test "a script that comes back is run just if something was changed or undone while it was away"
    with scenarios {
  with_script(() => {
    start("--for 1h mtu=9000")
    set_script_aside()
    (arguments, is_due) = each(
      ("undo 1", true),
      ("extend 1 1s", true),
      ("start a=1", true),
      ("", true),
      ("confirm 1", false),
      ("extend 1 2h", false),
      ("start --dry-run a=1", false),
    )

    if arguments.is_empty() {
      write_file("config", "{with_mtu(9000)}a = 1\n")
    } else {
      expect not succeed(arguments).contains("Applied.")
    }

    wait(2s)
    write_file("apply", "")
    expect succeed("status").starts_with("Not applied yet.") == is_due
    wait(1m)
    expect given().size == (if is_due { 2 } else { 1 })
    expect read_file("running") == read_file("config")
  })
}

test "the run of a script that has come back isn't a trial's" with scenarios {
  with_script(() => {
    start("a=1")
    set_script_aside()
    _ = succeed("start mtu=99999")
    write_file("apply", "")
    if each(false, true) { _ = succeed("confirm 2") } else { _ = succeed("log") }
    wait(7s)
    expect given()[1..] == List.filled(2, "{with_mtu(99999)}a = 1\n")
    expect run_command("status").exit_code == 5
    _ = succeed("confirm 2")
  })
}

test "a start or a repeated undo that finds the script back waits for its run" with scenarios {
  with_script(() => {
    start("mtu=9000")
    set_script_aside()
    _ = succeed("undo 1")
    write_file("apply", "")
    if each(true, false) {
      start("mtu=9100")
      expect given()[1..] == [original, with_mtu(9100)]
    } else {
      expect succeed("undo 1").ends_with("\nApplied.\n") and given()[1..] == [original]
    }
  })
}

test "a run that's under way while the script goes and comes back is followed by another"
    with scenarios {
  with_script(() => {
    write_file("daemon", "10")
    mtu = each(9000, 99999)
    author = start_command("start mtu={mtu}")
    wait(1s)

    // The author's command misses the script's absence.
    author.signal(:stop)
    set_script_aside()
    write_file("apply", "")
    write_file("daemon", "0")
    _ = succeed("status")
    author.signal(:cont)
    expect author.wait_for_exit(1s) == 0 and not author.stdout().contains("Applied")
    wait(10s)
    expect given() == [with_mtu(mtu), with_mtu(mtu)] and read_file("config") == with_mtu(mtu)
  })
}

test "whatever fails as the script is found missing or back, an undo is applied" with scenarios {
  set_time_limit(120s)
  with_script(() => {
    start("mtu=9000")
    scenarios.remove_file("apply")
    if each(true, false) {
      _ = simulate(() => run_command("undo 1"))
      _ = succeed("undo 1")
      write_file("apply", "")
    } else {
      _ = succeed("undo 1")
      write_file("apply", "")
      _ = simulate(() => run_command("status"))
    }

    _ = run_command("status")
    wait(40s)
    expect read_file("running") == original and read_file("config") == original
  })
}

// An older build left this after `start mtu=9000`, and an undo whose run was cut short.
const older_ledger = `{"settings":{"mtu":"1500","import":"OLD"},"changes":[`
  + `{"author":"","made_at":"2027-01-08T18:46:58Z","edits":{},"needs":[],"status":"permanent"},`
  + `{"author":"ann","made_at":"2027-01-08T18:46:58Z","edits":{"mtu":{"before":"1500",`
  + `"after":"9000"}},"needs":[],"status":{"undone":"canceled"}}],`
  + `"rollbacks":[{"at":"2027-01-08T18:46:59Z","undone":[1],"survivors":[]}],`
  + `"layout":{"seen":{},"before":[]},`
  + `"runs":{"loaded":{"changes":2,"rollbacks":0},"has_succeeded":true,"setback":null}}`

test "a run that an older build left due outlasts the script's absence" with scenarios {
  with_script(() => {
    write_file(".trial-ledger", older_ledger)
    set_script_aside()
    write_file("apply", "")
    expect succeed("status").starts_with("Not applied yet.\n")
    wait(1m)
    expect given() == [original]
  })
}
