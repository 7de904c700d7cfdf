// A run never has a half-written configuration, or a half-written script.
import sim
import server/scenarios { read_file, run_command, start_command, wait, write_file }
import ../config
import ./machine { open_writer, stall_after, succeed, type_into }
import ./script_stand_in { given, original, set_script_aside, start, with_mtu, with_script }

test "wherever a writer stalls, the script is given every setting, and no half line"
    with scenarios {
  set_time_limit(120s)
  run_as_written()
  with_script(() => {
    before = "mtu = 1500\nntp = a\n# spare\nntp = b\nlog = far\n"
    write_file("config", before)
    start("--for 1h mtu=9000")
    start("--for 1h log=near")
    written = read_file("config") else ""
    cut = each(0..written.size)
    writer = stall_after(written[..cut])
    for id in 1..=2 { expect succeed("undo {id}").ends_with("\nApplied.\n") }
    type_into(writer, written[cut..])
    writer.close()
    wait(3s)
    for at, contents in given()[2..] {
      expected = if at == 0 { before.replace("far", "near") } else { before }
      expect config.parse(contents) == config.parse(expected) and contents.ends_with("\n")

      // An undo keeps the spacing of a line that's cut short, as in `mtu =`.
      whole_lines = expected.replace(" ", "")
      expect contents.replace(" ", "").lines().all(line => whole_lines.lines().has(line))
    }
  })
}

test "a save in place at any point of an undo and its run never gets an empty file loaded"
    with scenarios {
  set_time_limit(120s)
  run_as_written()
  with_script(() => {
    start("--for 1h mtu=9000")
    wait(2.5s)
    undo = start_command("undo 1")
    operation = each(1..=700)
    (_, saving) = sim.pause_at_file_operation(
      operation,
      1m,
      () => undo.wait_for_exit(1s),
      _ => (read_file("config") else "", stall_after("")),
    )

    (contents, writer) = take saving else return
    expect operation < 700  // So no operation was left out.
    type_into(writer, contents)
    writer.close()
    _ = succeed("undo 1")
    wait(2s)
    expect given().all(it => it == original or it == with_mtu(9000))
    expect read_file("running") == original
  })
}

test "the first ledger isn't made of a half-written file" with scenarios {
  with_script(() => {
    writer = stall_after("")
    for line in original.lines() {
      _ = succeed("status")
      type_into(writer, "{line}\n")
    }

    wait(2s)
    expect given().is_empty()
  })
}

const being_written = "apply couldn't be run: a program is still writing it"

test "a script that's still being written loads nothing, and a retry then loads the undo"
    with scenarios {
  with_script(() => {
    start("mtu=9000")
    write_file("daemon", "down")
    expect run_command("undo 1").exit_code == 5
    if each(false, true) { set_script_aside() } else { scenarios.remove_file("apply") }
    write_file("daemon", "0")
    writer = open_writer("apply")
    _ = run_command("status")
    wait(7s)
    for arguments in ["status", "undo 1", "start a=1"] {
      result = run_command(arguments)
      expect result.exit_code == 5 and result.stderr.contains(being_written)
    }

    expect given().size == 2 and read_file("config") == original
    writer.close()
    wait(5.5s)
    expect read_file("running") == original and succeed("undo 1").ends_with("\nApplied.\n")
  })
}
