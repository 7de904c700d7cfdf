// Helpers for the scenarios in which the folder has a script.
import io
import tasks
import server/scenarios { read_file }
import ../main as program
import ./machine { on_machine, succeed }

pub const original = "mtu = 1500\nimport = OLD\n"

// Stands in for the script. It takes as many seconds as `daemon` says, or fails if that's "down".
// It adds what it's given to `given`, and puts it in `running` unless that has an MTU of 99999.
fn apply() -> u8 {
  {
    alone = io.open_to_write("alone")
    alone.lock(wait: 0s) catch io.Error { reason: :busy, .. } { panic("two runs overlap") }
    contents = io.read_text(".trial-copy")
    io.save("given", "{io.read_text("given")}{contents}--\n")
    daemon = io.read_text("daemon")
    seconds = daemon.to_int() else return io.report(1, "the daemon is unreachable")
    _ = tasks.sleep(1s * seconds)
    if contents.contains("mtu = 99999") { return io.report(1, "mtu out of range") }
    by_now = io.read_text(".trial-copy")
    expect by_now == contents
    io.save("running", contents)
    0
  } catch _ {
    1
  }
}

// Plays the scene in a folder that has the stand-in, which has loaded `original`.
pub fn with_script(scene: fn()) {
  files: [(Str, [u8])] = [
    ("config", original),
    ("running", original),
    ("apply", ""),
    ("daemon", "0"),
    ("given", ""),
  ]

  on_machine(files, name => if name == "/bin/sh" { apply() } else { program.main() }, scene)
}

// What each run so far was given.
pub fn given() -> List<Text> {
  var copies = (read_file("given") else "").split_text("--\n").map(contents => copy contents)
  _ = copies.pop()
  copies
}

// Starts a trial, which has to be applied.
pub fn start(arguments: Str) {
  expect succeed("start {arguments}").ends_with("\nApplied.\n")
}

pub fn with_mtu(mtu: Int) -> Text { original.replace("1500", "{mtu}") }

// Moves the script aside, and has a turn find that.
pub fn set_script_aside() {
  scenarios.remove_file("apply")
  expect not succeed("status").contains("Not applied yet.")
}
