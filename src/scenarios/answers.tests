// What the commands answer, and what they refuse.
import sim
import tasks
import server/scenarios { CommandResult, main_host, read_file, run_command, wait, write_file }
import ./machine { in_folder, original, succeed, summaries }

test "a confirmed trial stays" with scenarios {
  in_folder(() => {
    expect succeed("start --for 1m 'mtu = 9000' 'no import'").starts_with("Trial 1 has started.")
    expect read_file("config") == "# backbone\nmtu = 9000\n# removed on trial: import = OLD\n"
    expect succeed("confirm 1") == "Confirmed: change 1 is permanent.\n"
    wait(2m)
    expect succeed("status") == "Nothing is on trial.\n"
    expect read_file("config") == "# backbone\nmtu = 9000\n"
  })
}

test "a late confirmation is told that it lost, and what survived" with scenarios {
  in_folder(() => {
    _ = succeed("start --for 1m 'policy NEW = deny'")
    _ = succeed("start --for 1h 'import = NEW'")
    _ = succeed("start --for 1h 'mtu = 9000'")
    expect run_command("confirm 2").exit_code == 3
    wait(61s)
    late = run_command("confirm 1")
    expect late.exit_code == 4 and late.stdout.starts_with("Too late: change 1 was undone")
    expect late.stdout.contains(": 1, 2. Survived: 3.\n")
    expect read_file("config") == "# backbone\nmtu = 9000\nimport = OLD\n"
  })
}

test "a dry run shows what a trial would rely on, and changes nothing" with scenarios {
  in_folder(() => {
    _ = succeed("start 'vlan 300 name = blue'")
    before = read_file("config")
    expect succeed("start --dry-run 'timeout = 300'").contains("relies on 1: uses 300")
    expect not succeed("start --dry-run --ignore 300 'timeout = 300'").contains("relies")
    expect read_file("config") == before and not succeed("log").contains("change 2")
  })
}

test "each answer reports the rollback that it's about, and no other" with scenarios {
  in_folder(() => {
    for edits in ["a=1", "b=1", "--needs 1 c=1", "d=1"] { _ = succeed("start {edits}") }
    _ = succeed("confirm 4")
    (first, second) = ("1, 3. Survived: 2, 4.", "2. Survived: 4.")
    expect summaries(succeed("undo 1")) == [first] and summaries(succeed("undo 2")) == [second]
    expect summaries(succeed("undo 3")) == [first]
    expect summaries(run_command("confirm 1").stdout) == [first]
    expect summaries(succeed("status")) == [second] and summaries(succeed("log")) == [first, second]
    expect summaries(succeed("confirm 4")).is_empty()
  })
}

test "a confirmation says that a colleague's old copy has wiped the trial out" with scenarios {
  in_folder(() => {
    old_copy = "interface eth0 mtu = 1500\n"
    write_file("config", old_copy)
    _ = succeed("start 'interface eth0 mtu = 9000' 'prefix-list CUSTOMERS = 203.0.113.0/24'")
    write_file("config", old_copy)
    confirmed_one = "Confirmed: change 1 is permanent.\n"
    wiped = "But change 2 has since set interface eth0 mtu = 1500.\n"
      + "But change 2 has since removed prefix-list CUSTOMERS.\n"
    expect succeed("confirm 1") == "{confirmed_one}No longer held, and now permanent: 2.\n{wiped}"
    expect succeed("confirm 1") == "{confirmed_one}{wiped}"
  })
}

test "a held change is told what no longer stands, ahead of a rollback's report" with scenarios {
  in_folder(() => {
    _ = succeed("start --for 1h 'policy NEW = deny'")
    _ = succeed("start --for 1h 'no mtu' 'import = NEW' 'dns = near'")
    _ = succeed("start --for 1h 'no import' 'mtu = 9000'")
    _ = succeed("start --for 1m 'dns = far' 'mtu = 9100'")
    main_host().kill()
    wait(2m)
    held = run_command("confirm 2")
    expect held.exit_code == 3
      and held.stdout.lines()[2..5]
        == ["But change 3 has since set mtu = 9000.", "But change 3 has since removed import.", ""]

    expect summaries(held.stdout) == ["4. Survived: 1, 2, 3."]
  })
}

test "engineers who act at once each get their own trial" with scenarios {
  in_folder(() => {
    sim.set_max_delay(200ms)
    results = simulate(
      only: [],
      () => tasks.map_index(3, n => run_command("start --for 1m 'port{n} = p{n}'")),
    )
    ids = results.map(result => copy (result.stdout.words().get(1) else ""))
    expect ids.sorted() == ["1", "2", "3"]

    commands: List<Text> = ["confirm {ids[0]}", "undo {ids[1]}", "status"]
    answers = simulate(only: [], () => tasks.map_index(3, n => run_command(commands[n])))
    expect answers.all(answer => answer.exit_code == 0)
    wait(61s)
    expect read_file("config") == "{original}port0 = p0\n"
  })
}

test "neither a dry run nor a refused trial leaves anything on trial" with scenarios {
  in_folder(() => {
    before = "interface eth0 mtu = 1500\n"
    write_file("config", before)
    expect succeed("start --dry-run 'interface eth0 mtu = 9000'")
      .starts_with("Nothing has started. The trial would be:\nchange 1 by ann at ")
    expect run_command("start 'interface eth0 mtu = 9000' 'no interface eth0 mtu'")
      == CommandResult { exit_code: 1, stderr: "trial: interface eth0 mtu is given twice\n" }
    expect succeed("status") == "Nothing is on trial.\n" and read_file("config") == before
  })
}

test "an unknown change, a wrong command line and a missing config are refused" with scenarios {
  in_folder(() => {
    expect run_command("confirm 7")
      == CommandResult { exit_code: 1, stderr: "trial: there's no change 7\n" }
    for arguments in ["confirm 0", "start", "start --for 0s a=1"] {
      expect run_command(arguments).exit_code == 2
    }

    scenarios.remove_file("config")
    expect run_command("start a=1").stderr
      == "trial: there's no file called config in this folder\n"
  })
}

test "a command in the wrong folder leaves nothing there" with scenarios {
  in_folder(() => {
    scenarios.remove_file("config")
    expect run_command("status").exit_code == 1 and read_file(".trial-lock") is none
  })
}

test "a damaged ledger is left for a person to look at" with scenarios {
  in_folder(() => {
    damaged = each(
      "\{",
      `{"settings":{},"changes":[],"rollbacks":[{"at":"2027-03-02T09:01:03Z","undone":[1],"survivors":[]}]}`,
    )

    write_file(".trial-ledger", damaged)
    expect run_command("start a=1").stderr.starts_with("trial: the ledger can't be read")
    expect read_file(".trial-ledger") == damaged and read_file("config") == original
  })
}
