// These tests run the real main on a simulated machine, in a folder that has a script.
import server/scenarios { CommandResult, main_host, read_file, run_command, wait, write_file }
import ./main as program

const original = "mtu = 1500\nimport = OLD\n"
const boot_id = "/proc/sys/kernel/random/boot_id"

// Stands in for the script, which is the ticket's. It takes as many seconds as `daemon` says, and
// keeps what each run was given in `given`.
fn apply() -> u8 {
  {
    alone = io.open_to_write("alone")
    alone.lock(wait: 0s) catch io.Error { reason: :busy, .. } { panic("two runs overlap") }
    contents = io.read_text(".trial-copy")
    io.save("given", "{io.read_text("given")}{contents}--\n")
    daemon = io.read_text("daemon")
    seconds = daemon.to_int() else return io.report(1, "the daemon is unreachable")
    _ = tasks.sleep(1s * seconds)
    if contents.contains("mtu = 99999") { return io.report(1, "mtu out of range") }
    expect io.read_text(".trial-copy") == contents
    io.save("running", contents)
    0
  } catch _ {
    1
  }
}

fn in_folder(scene: fn()) {
  files: [(Str, [u8])] = [
    ("config", original),
    ("running", original),
    ("apply", ""),
    ("daemon", "0"),
    ("given", ""),
    (boot_id, "first\n"),
  ]

  scenarios.run(
    program.main,
    autostart: false,
    settings: ["USER=ann"],
    files: files,
    other_programs: name => if name == "/bin/sh" { apply() } else { program.main() },
    scene,
  )
}

// What each run so far was given.
fn given() -> List<Text> {
  (read_file("given") else "").split_text("--\n")
    .map(contents => copy contents)
    .filter(it => it != "")
}

// Runs a command that has to succeed, and returns what it prints.
fn succeed(arguments: Str) -> Text {
  result = run_command(arguments)
  expect result.exit_code == 0 and result.stderr == ""
  result.stdout
}

// Starts a trial, and lets it be applied.
fn start(arguments: Str) {
  _ = succeed("start {arguments}")
  wait(1s)
}

fn with_mtu(mtu: Int) -> Text { original.replace("1500", "{mtu}") }

test "a trial, an expiry and an edit by hand each have one run, and nothing else has"
    with scenarios {
  in_folder(() => {
    expect succeed("status") == "Nothing is on trial.\n"
    start("--for 1m mtu=9000")
    wait(1m)
    write_file("config", with_mtu(1400))
    expect succeed("status").starts_with("Not applied yet.\nNothing is on trial.\n")
    wait(1s)
    start("mtu=9100")
    write_file("config", "{with_mtu(9100)}# jumbo\n")
    for arguments in ["confirm 3", "start --dry-run a=1", "log"] { _ = succeed(arguments) }
    wait(1m)
    expect given() == [with_mtu(9000), original, with_mtu(1400), with_mtu(9100)]
    expect succeed("status").starts_with("Nothing is on trial.\n")
    expect read_file(".trial-runner") is none and read_file(".trial-watcher-0") is none
  })
}

test "adding the script runs nothing, and earlier trials count as applied" with scenarios {
  in_folder(() => {
    // An earlier script may have left a run due.
    if each(false, true) {
      write_file("daemon", "down")
      _ = succeed("status")
      write_file("config", with_mtu(1400))
      _ = succeed("status")
      wait(1s)
      expect run_command("status").exit_code == 5
      write_file("given", "")
    }

    scenarios.remove_file("apply")
    id = succeed("start mtu=9000").words().get(1) else panic("it says which trial")
    write_file("apply", "")
    expect succeed("status").starts_with("change {id} ")
    _ = succeed("confirm {id}")
    wait(1m)
    expect given().is_empty()
  })
}

test "a failed run is tried every 5 s with nobody there, and undoes nothing" with scenarios {
  in_folder(() => {
    start("--for 1h a=1")
    start("--for 10s mtu=9000")
    write_file("daemon", "down")
    wait(32s)
    expect given()[2..] == List.filled(5, "{original}a = 1\n")
    status = run_command("status")
    expect status.exit_code == 5 and status.stdout.starts_with("Not applied yet.\nchange 1 ")
    expect status.stderr.lines() == [
      "trial: applying the configuration failed, and is tried every 5s: apply exited with 1",
      "the daemon is unreachable",
    ]

    write_file("daemon", "0")
    wait(5.5s)
    expect read_file("running") == "{original}a = 1\n" and succeed("status").starts_with("change 1")
  })
}

test "a script that hangs holds up no command and no expiry" with scenarios {
  in_folder(() => {
    start("--for 5s mtu=9000")
    start("--for 1h a=1")
    write_file("daemon", "9999")
    write_file("config", "{with_mtu(9000)}a = 1\nb = 1\n")
    began = Clock.monotonic()
    for arguments in ["status", "log", "confirm 2"] { _ = succeed(arguments) }
    expect Clock.monotonic() - began < 500ms
    wait(3.1s)
    expect read_file("config") == "{original}a = 1\nb = 1\n" and given().size == 3
    write_file("daemon", "0")
    wait(28s)
    expect read_file("running") == read_file("config") and given().size == 4
  })
}

test "whatever fails during an expiry and its run, the restored configuration is applied"
    with scenarios {
  set_time_limit(120s)
  in_folder(() => {
    start("--for 20s mtu=9000")
    wait(18s)
    simulate(() => wait(3s))
    _ = run_command("status")
    wait(40s)
    expect read_file("running") == original and read_file("config") == original
    expect succeed("status").starts_with("Nothing is on trial.")
  })
}
