import ./examples { ledger_of, trial }

// Starts a trial of each of `earlier`, and returns what `later` then relies on.
fn needs_after(earlier: [Str], later: Str, ignored: [Text] = []) -> Map<Id, Reason> {
  var ledger = ledger_of([
    "interface eth0 address = 192.0.2.1/31",
    "interface eth0 mtu = 1500",
    "interface eth1 mtu = 1500",
    "port 10 speed = 100",
    "vrf green rd = 1:2",
    "prefix-list OLD = 198.51.100.0/24",
    "neighbor east import = OLD",
    "neighbor west import = OLD",
    "neighbor west export = PLANNED",
  ])

  for request in earlier { _ = ledger.add(trial([request])) }
  find(ledger, trial([later]).values, ignored)
}

fn reason(earlier: Str, later: Str) -> Reason? { needs_after([earlier], later).get(1) }

test "a change relies on the trial that introduced a name that it uses" {
  expect reason("prefix-list NEW = 10.0.0.0/8", "neighbor east import = OLD,NEW") == :uses("NEW")
  expect reason("policy import peers = deny", "neighbor east import = peers") == :uses("peers")
  expect reason("interface lo mtu = 1500", "ospf lo cost = 5") == :uses("lo")
  expect reason("vrf red rd = 1:1", "bgp vrf red as = 65001") == :uses("vrf red")
}

test "a name is introduced by its definition, even if the word was there before" {
  expect reason("policy PLANNED = deny", "neighbor east export = PLANNED") == :uses("PLANNED")
  expect reason("vlan 10 name = blue", "interface eth1 vlan = 10") == :uses("vlan 10")
  expect reason("vlan 10 name = blue", "vlan 10 mtu = 1500") == :uses("vlan 10")
}

test "a change relies on the trial that introduced a value that it uses" {
  expect reason("bgp local-as = 65001", "neighbor east remote-as = 65001") == :uses("65001")
  expect reason("neighbor east key = s3cret", "neighbor west key = \"s3cret\"") == :uses("s3cret")
  expect reason("interface eth1 address = 2001:DB8:0::1/64", "route default via = 2001:db8::1")
    == :uses("2001:db8::1")
}

test "a change relies on a trial whose undoing would clash with it" {
  expect reason("interface eth0 mtu = 9000", "no interface eth0 mtu")
    == :same_setting("interface eth0 mtu")
  expect reason("no interface eth0 address", "interface eth1 address = 192.0.2.1/31")
    == :reuses("192.0.2.1")

  needs =
    needs_after(["no neighbor east import", "neighbor west import = none"], "no prefix-list OLD")
  expect needs.get(1) == :removes("OLD") and needs.get(2) == :removes("OLD")
}

test "changes that only look alike are unrelated" {
  (earlier, later) = each(
    ("interface eth0 mtu = 9000", "interface eth1 mtu = 9000"),
    ("interface eth0 shutdown = true", "interface eth1 shutdown = true"),
    ("interface eth0 description = link to Paris", "interface eth1 description = link to Rome"),
    ("interface eth0 ospf cost = 5", "interface eth1 ospf cost = 7"),
    ("vlan 20 name = blue", "vlan 30 name = red"),
    ("interface eth0 mtu = 9000", "route default via = eth0"),
    ("route north via = 192.0.2.1", "route south via = 192.0.2.1"),
    ("prefix-list OLD = 203.0.113.0/24", "neighbor east export = OLD"),
  )

  expect reason(earlier, later) is none
}

test "a change relies on who introduced a name, and not on its other users" {
  expect needs_after(
    ["policy NEW = deny", "neighbor east import = NEW"],
    "neighbor west import = NEW",
  ) == Map.of_pairs([(Id(1), Reason.uses("NEW"))])
}

test "a name that's removed and brought back is owed to both trials" {
  expect needs_after(
    ["no prefix-list OLD", "as-path OLD = 65001"],
    "neighbor east export = OLD",
  ).size == 2
}

test "an ignored word doesn't count, but the same setting always does" {
  expect needs_after(["vlan 300 name = blue"], "port 10 vlan = 300", ["300"]).is_empty()
  expect needs_after(["port 10 speed = 400"], "port 10 speed = 400 auto", ["400"]).has(1)
}

const new_entry = "prefix-list OLD seq 20 = 10.0.0.0/8"

test "removing a used name's last permanent definition relies on the trial that added another" {
  expect reason(new_entry, "no prefix-list OLD") == :kept_defined("OLD")
  expect needs_after([new_entry], "no prefix-list OLD", ["OLD"]).is_empty()
}

test "removing a definition is unrelated if a permanent one is left, or nothing uses the name" {
  expect reason("interface eth0 speed = 400", "no interface eth0 mtu") is none
  expect reason("vrf green label = 77", "no vrf green rd") is none
}

test "a trial that replaces a name's definition hasn't introduced the name" {
  var ledger = ledger_of(["prefix-list OLD = 198.51.100.0/24"])
  _ = ledger.add(trial([new_entry, "no prefix-list OLD"]))
  expect find(ledger, trial(["neighbor east import = OLD"]).values, []).is_empty()
}

test "an address is followed even if other settings mention it" {
  var ledger = ledger_of(["interface lo0 address = 192.0.2.1/32", "bgp router-id = 192.0.2.1"])
  (earlier, later, expected) = each(
    ("no interface lo0 address", "interface lo1 address = 192.0.2.1", Reason.reuses("192.0.2.1")),
    ("no bgp router-id", "no interface lo0 address", Reason.removes("192.0.2.1")),
  )

  _ = ledger.add(trial([earlier]))
  expect find(ledger, trial([later]).values, []).get(1) == expected
  expect find(ledger, trial([later]).values, ["192.0.2.1"]).is_empty()
}

test "entries of different lists are unrelated, but the lines of one entry are related" {
  entry = "prefix-list A seq 20 action = permit"
  expect reason(entry, "prefix-list B seq 20 = 10.0.0.0/8") is none
  expect reason("route-map A permit 20 = x", "route-map B permit 20 = y") is none
  expect needs_after(
    ["prefix-list A seq 10 = 172.16.0.0/12", entry],
    "prefix-list A seq 20 prefix = 10.0.0.0/8",
  ).has(2)
}

const new_address = "interface lo1 address = 192.0.2.9/32"

test "an address is used with a port, or as a URL's host, and can be ignored either way" {
  value = each(
    "192.0.2.9:514",
    "192.0.2.9:514/udp",
    "udp:192.0.2.9:161",
    "@192.0.2.9:514",
    "tftp://192.0.2.9/boot",
    "tftp://192.0.2.9",
    "http://192.0.2.9?a=b@c",
    "scp://backup@192.0.2.9:22/x",
    "scp://backup:[REDACTED]@192.0.2.9/x",
  )

  expect reason(new_address, "log to = {value}") == :uses("192.0.2.9")
  expect reason(new_address, "log to = far,\"{value}\"") == :uses("192.0.2.9")
  expect needs_after([new_address], "log to = {value}", [each("192.0.2.9", value)]).is_empty()
}

test "what only looks like an address with a port doesn't use the address" {
  value = each(
    "192.0.2.90:514",
    "1192.0.2.9:514",
    "x.192.0.2.9:514",
    "192.0.2.9:",
    "192.0.2.9:log",
    "192.0.2.9:5x",
    "root@192.0.2.9",
    "http://192.0.2.9.example/",
    "http://example/192.0.2.9",
    "http://192.0.2.9@example/",
    "http://example/a@192.0.2.9",
  )

  expect reason(new_address, "log to = {value}") is none
  expect reason(new_address, "interface eth0 description = to 192.0.2.9:514") is none
}

test "an address with a port counts in every rule" {
  expect reason("ntp server = 192.0.2.9", "log host 192.0.2.9:514 level = 3") == :uses("192.0.2.9")
  expect reason("no interface eth0 address", "log to = 192.0.2.1:514") == :reuses("192.0.2.1")

  var ledger = ledger_of([new_address, "peer 192.0.2.7 as = 7", "log to = 192.0.2.9:1 192.0.2.7:1"])
  (earlier, later, expected) = each(
    ("no log to", "no interface lo1 address", Reason.removes("192.0.2.9")),
    ("peer 192.0.2.7 ttl = 2", "no peer 192.0.2.7 as", Reason.kept_defined("192.0.2.7")),
  )

  _ = ledger.add(trial([earlier]))
  expect find(ledger, trial([later]).values, []).get(1) == expected
}

test "a port doesn't introduce its address, but the whole word is introduced" {
  expect reason("log address = 198.51.100.5:514", "trap to = 198.51.100.5:162") is none
  expect reason("boot from = tftp://198.51.100.5/a", "ntp server = 198.51.100.5") is none

  (earlier, later) = ("vrf RED export = 192.0.2.1:100", "vrf BLUE import = 192.0.2.1:100")
  expect reason(earlier, later) == :uses("192.0.2.1:100")
  expect needs_after([earlier], later, ["192.0.2.1"]).has(1)
  expect needs_after([earlier], later, ["192.0.2.1:100"]).is_empty()
}

test "a setting that had an address with a port can still come to rely on it" {
  var ledger = ledger_of(["tunnel address = 192.0.2.9:1 192.0.2.7:1", "lo address = 192.0.2.7"])
  (earlier, later, expected) = each(
    (new_address, "tunnel address = 192.0.2.9:2", Reason.uses("192.0.2.9")),
    ("no lo address", "tunnel address = 192.0.2.7", Reason.reuses("192.0.2.7")),
  )

  _ = ledger.add(trial([earlier]))
  expect find(ledger, trial([later]).values, []).get(1) == expected
}

test "an address that has been moved is owed to the trial that has it now, unless it's ignored" {
  var ledger = ledger_of(["interface lo0 address = 192.0.2.9/32", "interface lo0 mtu = 1500"])
  _ = ledger.add(trial([new_address]))
  away = each("no interface lo0 address", "interface lo0 address = 192.0.2.1/32")
  use = each("log to = 192.0.2.9:514", "peer 192.0.2.9 as = 7")
  (earlier, later): (List<Str>, Str) =
    each(([away], use), ([use], away), ([away, "log to = 192.0.2.9:601"], use))
  for request in earlier { _ = ledger.add(trial([request])) }
  expect find(ledger, trial([later]).values, []).get(1) == :kept_defined("192.0.2.9")
  expect not find(ledger, trial([later]).values, ["192.0.2.9"]).has(1)
}

test "a trial that moves an address in one step hasn't introduced it" {
  var ledger = ledger_of(["interface lo0 address = 192.0.2.9/32"])
  _ = ledger.add(trial([new_address, "no interface lo0 address"]))
  expect find(ledger, trial(["log to = 192.0.2.9:514"]).values, []).is_empty()
}

test "a # only begins a comment after a space or a tab" {
  (value, is_used) = each(
    ("a # NEW", false),
    ("a\t#NEW b NEW", false),
    ("\"a # NEW\"", false),
    ("#a # NEW", false),
    ("NEW # a", true),
    ("# NEW", true),
    ("a#b NEW", true),
    ("a,# NEW", true),
  )

  expect (reason("policy NEW = deny", "neighbor east import = {value}") is not none) == is_used
}

test "a number with a comment is still a coincidence in the same property" {
  expect reason("interface eth0 mtu = 9000  # jumbo", "interface eth1 mtu = 9000") is none
}

test "an edit to just a comment is a change to its setting" {
  expect reason("ntp server = a  # old", "ntp server = a  # new") == :same_setting("ntp server")
}
