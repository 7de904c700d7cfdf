// What's held by a trial and undone with it, and what's left alone.
import server/scenarios { read_file, run_command, wait, write_file }
import ../config
import ../ledger { Id }
import ./machine { append, in_folder, succeed, summaries }

const on_lo0 = "interface lo0 address = 192.0.2.9/32\n"
const add_to_lo1 = "start 'interface lo1 address = 192.0.2.9/32'"

fn expect_held(id: Id, by: Id) {
  held = run_command("confirm {id}")
  expect held.exit_code == 3
    and held.stdout.lines() == [
      "Held: change {id} needs no more confirming, but it relies on {by}.",
      "It will be permanent once all that it relies on is, and undone if any of that is undone.",
    ]
}

test "an undo keeps an unrelated edit by hand, and even a mistake" with scenarios {
  in_folder(() => {
    _ = succeed("start 'policy NEW = deny'")
    write_file("config", "oops\nmtu=1400\nimport = NEW\npolicy NEW = deny\n")
    expect succeed("undo 1").contains(": 1, 3. Survived: 2.\n")
    expect read_file("config") == "oops\nmtu=1400\nimport = OLD\n"
  })
}

test "--ignore takes a reliance away, and --needs adds one" with scenarios {
  in_folder(() => {
    write_file("config", "interface eth0 mtu = 1500\n")
    _ = succeed("start 'vlan 300 name = blue'")
    _ = succeed("start --ignore 300 'bgp hold-time = 300'")
    expect succeed("confirm 2") == "Confirmed: change 2 is permanent.\n"
    _ = succeed("start --needs 1 'interface eth0 mtu = 9000'")
    expect_held(3, by: 1)
  })
}

test "a trial that uses an address with a port is held" with scenarios {
  in_folder(() => {
    write_file("config", "interface eth0 mtu = 1500\n")
    _ = succeed("start 'interface lo1 address = 192.0.2.9/32'")
    _ = succeed("start 'syslog listen = 192.0.2.9:514'")
    expect_held(2, by: 1)
    _ = succeed("undo 1")
    expect read_file("config") == "interface eth0 mtu = 1500\n"
  })
}

test "a use of an address that has been moved goes with the trial that has it now" with scenarios {
  in_folder(() => {
    write_file("config", on_lo0)
    _ = succeed(add_to_lo1)
    _ = succeed("start --for 1h 'no interface lo0 address'")
    _ = succeed("start --for 1h 'syslog listen = 192.0.2.9:514'")
    expect_held(3, by: 1)
    wait(11m)
    expect summaries(succeed("status")) == ["1, 3. Survived: 2."]
  })
}

test "taking an address that's in use from its old place goes with the trial that has it now"
    with scenarios {
  in_folder(() => {
    before = "{on_lo0}neighbor east source = 192.0.2.9\n"
    write_file("config", before)
    _ = succeed(add_to_lo1)
    if each(true, false) {
      _ = succeed("start --for 1h 'no interface lo0 address'")
    } else {
      write_file("config", (read_file("config") else "").replace(on_lo0, ""))
    }

    expect_held(2, by: 1)
    wait(11m)
    expect config.parse(read_file("config") else "") == config.parse(before)
  })
}

test "a comment that mentions an address doesn't hide that it's on trial" with scenarios {
  in_folder(() => {
    write_file("config", "interface lo0 address = 192.0.2.1/32  # was 192.0.2.9\n")
    _ = succeed(add_to_lo1)
    append("syslog listen = 192.0.2.9:514\n")
    expect_held(2, by: 1)
  })
}

test "two changes aren't related by each having a comment" with scenarios {
  in_folder(() => {
    write_file("config", "interface eth0 mtu = 1500\nntp server = a.example\n")
    _ = succeed("start 'interface eth0 mtu = 9000  # jumbo'")
    write_file("config", "interface eth0 mtu = 9000  # jumbo\nntp server = b.example  # moved\n")
    expect succeed("confirm 2") == "Confirmed: change 2 is permanent.\n"
    _ = succeed("undo 1")
    expect read_file("config") == "interface eth0 mtu = 1500\nntp server = b.example  # moved\n"
  })
}
