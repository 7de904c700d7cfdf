// Which lines an undo leaves, where a setting has several or is marked as removed.
import server/scenarios { read_file, run_command, start_command, wait, write_file }
import ../config
import ./machine {
  append, in_folder, kill_at_each_operation, lock_folder, original, stall_after, succeed, type_into,
}

test "an undo leaves the file as it was, though a line was appended for the trial's setting"
    with scenarios {
  in_folder(() => {
    before = each("interface eth0 mtu = 1500\n", "interface eth0 mtu=1500\r\n# end\n")
    write_file("config", before)
    _ = succeed("start --for 1m '{each("interface eth0 mtu = 9000", "no interface eth0 mtu")}'")
    append("interface eth0 mtu = {each("9100\n", "9000\n", "1500\n", "9100")}")
    if each(true, false) { _ = succeed("undo 1") } else { wait(61s) }
    expect read_file("config") == before
  })
}

const two_servers = "ntp server = a\n# spare\nntp server = b\n"

test "repeated lines from before a trial are all given back" with scenarios {
  in_folder(() => {
    write_file("config", two_servers)
    _ = succeed("start '{each("ntp server = a", "ntp server = c", "no ntp server")}'")
    append(each("", "ntp server = a\n", "ntp server = d\nntp server = c\n"))
    _ = succeed("undo 1")
    expect read_file("config") == two_servers
  })
}

test "an undone value doesn't stay behind a removal's mark" with scenarios {
  in_folder(() => {
    _ = succeed("start 'no import'")
    before = read_file("config")
    if each(true, false) { _ = succeed("start 'import = NEW'") } else { append("import = NEW\n") }
    _ = succeed("undo 2")
    expect read_file("config") == before
  })
}

test "an undo keeps an edit to the lines that don't count, but no copy of the trial's"
    with scenarios {
  in_folder(() => {
    write_file("config", "ntp = a\nntp = b\n")
    _ = succeed("start ntp=c")
    _ = succeed("start ntp=d")
    (edited, expected) = each(
      ("ntp = d\n", "ntp = b\n"),
      ("ntp = z\nntp = d\n", "ntp = z\nntp = b\n"),
      ("ntp = a\nntp = z\nntp = d\n", "ntp = a\nntp = z\nntp = b\n"),
      ("ntp = c\nntp = a\nntp = d\n", "ntp = a\nntp = b\n"),
      ("ntp = a\nntp = d\nntp = z\nntp = d\n", "ntp = a\nntp = b\n"),
    )

    write_file("config", edited)
    if each(false, true) { _ = succeed("status") }
    _ = succeed("undo 1")
    expect read_file("config") == expected
  })
}

test "tidying away an appended copy doesn't cost a line from before the trial" with scenarios {
  in_folder(() => {
    write_file("config", "ntp = a\nntp = b\n")
    _ = succeed("start ntp=a")
    for count in [3, 2] {
      write_file("config", "ntp = a\n".repeat(count))
      _ = succeed("status")
    }

    _ = succeed("undo 1")
    expect read_file("config") == "ntp = a\nntp = b\n"
  })
}

test "repeated lines that a slow writer hadn't reached are still given back" with scenarios {
  in_folder(() => {
    write_file("config", "ntp = a\nntp = b\n")
    _ = succeed("start ntp=a")
    (first, rest) = each(("", "ntp = a\nntp = a\n"), ("ntp = a\n", "ntp = a\n"))
    writer = stall_after(first)
    _ = succeed("status")
    type_into(writer, rest)
    writer.close()
    _ = succeed("undo 1")
    expect read_file("config") == "ntp = a\nntp = b\n"
  })
}

test "an overtaken editor can't save an undone trial's line back, even as one that's ignored"
    with scenarios {
  in_folder(() => {
    write_file("config", "mtu = 1500\n")
    _ = succeed("start --for 20s mtu=9000")
    editor = lock_folder()
    wait(1m)
    (last, expected) = each((9000, 1500), (1500, 1500), (9100, 9100))
    write_file("config", "mtu = 9000\nmtu = {last}\n")
    _ = take editor
    wait(2s)
    expect read_file("config") == "mtu = {expected}\n"
  })
}

test "wherever an undo that only drops a line is killed, the file and the ledger agree"
    with scenarios {
  set_time_limit(120s)
  run_as_written()
  in_folder(() => {
    _ = succeed("start --for 1h mtu=9000")
    append("mtu = 1500\n")
    _ = succeed("status")
    edited = read_file("config")
    wait(2.5s)  // By now the watcher is idle, so the operations that are counted are the undo's.
    undo = start_command("undo 1")
    kill_at_each_operation(undo, limit: 150)
    is_undone = succeed("status").starts_with("Nothing is on trial.")
    expect read_file("config") == if is_undone { original } else { edited }
  })
}

// An older build left this after `start ntp=a mtu=9000`, and then an edit by hand to the MTU.
const older_ledger = `{"settings":{"ntp":"a","mtu":"9100"},"changes":[`
  + `{"author":"","made_at":"2027-03-01T08:59:00Z","edits":{},"needs":[],"status":"permanent"},`
  + `{"author":"ann","made_at":"2027-03-01T08:59:00Z","edits":{"ntp":{"before":"b","after":"a"},`
  + `"mtu":{"before":"1500","after":"9000"}},"needs":[],"status":{"on_trial":{"start":`
  + `{"date":"2027-03-01T08:59:00Z","boot":"earlier","uptime":0},"length":3600000}}},`
  + `{"author":"hand","made_at":"2027-03-01T08:59:30Z","edits":{"mtu":{"before":"9000",`
  + `"after":"9100"}},"needs":[[1,{"same_setting":"mtu"}]],"status":"held"}]}`

test "undoing a trial that an older build started gives back its settings' earlier lines"
    with scenarios {
  in_folder(() => {
    write_file(".trial-ledger", older_ledger)
    write_file("config", "ntp = a\nntp = a\nmtu = 9000\nmtu = 9100\n{each("", "ntp = c\n")}")
    if each(false, true) { _ = succeed("status") }
    _ = succeed("undo 1")
    expect read_file("config") == "ntp = a\nntp = b\nmtu = 1500\n"
  })
}

// Value 0 is a name that's on trial, so an edit by hand to it is held for that reason alone.
type Value = Int where 0 <= it <= 3
type Pick = Int where 0 <= it <= 3
type Values = List<Value> where it.size <= 3
type LineStep = start(Value?) | append(Values) | replace_all(Values) | undo(Pick)
type LineSteps = List<LineStep> where it.size <= 8

fn ntp_lines(values: [Value]) -> Text { values.map(value => "ntp = N{value}\n").join("") }

fn pending_ids() -> List<Int> {
  succeed("log")
    .lines()
    .filter(line => line.ends_with(": held") or line.ends_with(" left"))
    .filter_map(line => (try line.words().get(1)).to_int())
}

test "undoing any change gives back the file from just before it" (first: Values, steps: LineSteps)
    with scenarios {
  set_time_limit(120s)
  run_as_written()
  in_folder(() => {
    top = "policy N0 = deny\n"
    write_file("config", "")
    _ = succeed("start --for 1h 'policy N0 = deny'")
    append(ntp_lines(first.filter(value => value != 0)))
    _ = succeed("status")

    // Every pending change but the first is to `ntp`, so an undo takes all that came after it.
    var files_before = List<(Int, Text)>()
    for step in steps {
      before = read_file("config") else ""
      match step {
        :start(value) => _ =
          run_command("start --for 1h '{if value is some(n) { "ntp = N{n}" } else { "no ntp" }}'")
        :append(values) => append(ntp_lines(values))
        :replace_all(values) => {
          // An edit to just the ignored lines isn't a change, and no undo takes it back.
          replaced = "{top}{ntp_lines(values)}"
          if config.parse(replaced) != config.parse(before) { write_file("config", replaced) }
        }
        :undo(pick) => if files_before.get(pick) is some((id, expected)) {
          _ = succeed("undo {id}")
          expect read_file("config") == expected
          files_before.truncate(pick)
        }
      }

      if pending_ids().get(files_before.size + 1) is some(id) { files_before.push((id, before)) }
    }

    for (id, expected) in reverse files_before {
      _ = succeed("undo {id}")
      expect read_file("config") == expected
    }
  })
}
