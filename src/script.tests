import sim
import tasks
import server/scenarios { CommandResult, main_host, read_file, run_command }
import ./scenarios/machine { stall_after }

// Makes a run in which `shell` stands in for a script that has this mode and owner.
fn run_with(mode: Int = 0o644, owner: Int = 0, shell: concurrent fn() -> u8) -> Fault? {
  var fault: Fault? = none
  files: [(Str, [u8])] = [("config", ""), (name, "")]
  scenarios.run(() => 0, autostart: false, files: files, other_programs: _ => shell(), () => {
    fault = main_host().run_function(() => {
      folder = io.Folder.open_to_edit(".")
      file_details.set_metadata(folder, name, mode: mode, user: owner)
      run(folder, "a = 1\n")
    })

    expect read_file(copy_name) is none and read_file(script_copy_name) is none
  })

  fault
}

fn load_for(time: Duration) -> u8 {
  expect io.read_text(".trial-copy") == "a = 1\n"
  Console.print("loading")
  _ = tasks.sleep(time)
  0
}

test "a run succeeds if the script exits with 0 within 30 s" with scenarios {
  expect run_with(() => load_for(29s)) is none
}

test "a run that takes longer has failed" with scenarios {
  expect run_with(() => load_for(31s))
    == Fault { reason: "apply timed out after 30s, and was killed", printed: ["loading"] }
}

test "a failure has the last 20 lines of both streams" with scenarios {
  fault = run_with(() => {
    for n in 1..25 { Console.print("line {n}") }
    io.print_error("line 25")
    3
  })

  printed = List.filled_by(20, n => "line {n + 6}")
  expect fault == Fault { reason: "apply exited with 3", printed }
}

test "a script that someone else could have written isn't run" with scenarios {
  (mode, owner, reason) = each(
    (0o664, 0, "it's writable by others than its owner"),
    (0o646, 0, "it's writable by others than its owner"),
    (0o644, 12345, "it isn't owned by root or by the user who would run it"),
  )

  expect run_with(mode, owner, () => panic("it was run"))
    == Fault { reason: "apply couldn't be run: {reason}" }
}

const whole = "check\nload\n"

fn run_and_report() -> u8 {
  folder = io.Folder.open_to_edit(".") catch _ { return 2 }
  fault = run(folder, "") else return 0
  Console.print(fault.reason)
  1
}

fn check_script() -> u8 {
  expect io.read_text(".trial-script") == whole
  0
}

test "whenever a save in place begins, the shell gets all of the script, or the run fails"
    with scenarios {
  run_as_written()
  files: [(Str, [u8])] = [("config", ""), (name, whole)]
  scenarios.run(
    run_and_report,
    autostart: false,
    files: files,
    other_programs: _ => check_script(),
    () => {
      (operation, cut) = (each(1..=100), each(0, 6, whole.size))
      (result, writer) = sim.pause_at_file_operation(
        operation,
        1m,
        () => run_command(""),
        _ => stall_after(whole[..cut], file: name),
      )

      if operation == 1 { expect result.exit_code == 1 }
      if operation == 100 { expect writer is none }  // So no operation was left out.
      if writer is none { expect result.exit_code == 0 }
      reason = "apply couldn't be run: a program is still writing it\n"
      expect result.exit_code == 0 or result == CommandResult { exit_code: 1, stdout: reason }
    },
  )
}
