import ./config
import ./examples { at, ledger_of, statuses, trial }

// Trial 1 introduces NEW, and trial 2 introduces 192.0.2.9 and raises an MTU. Then the lines are
// edited by hand.
fn edited(requests: [Str]) -> Ledger {
  var ledger = ledger_of(["policy OLD = deny", "neighbor east import = OLD", "eth0 mtu = 1500"])
  _ = ledger.add(trial(["policy NEW = permit"]))
  _ = ledger.add(trial(["eth1 address = 192.0.2.9/31", "eth0 mtu = 9000"]))

  var found = copy ledger.settings
  for name, value in trial(requests).values {
    if value is some(text) { found[name] = text } else { _ = found.swap_remove(name) }
  }

  take_in(edit ledger, found, Moment.epoch())
  expect ledger.settings == found
  ledger
}

fn after_undoing(id: Id, requests: [Str]) -> Settings {
  var ledger = edited(requests)
  ledger.roll_back(at(1m), canceled: id)
  ledger.settings
}

test "a file that hasn't changed adds nothing" { expect statuses(edited([])) == "TT" }

test "unrelated edits are permanent at once" {
  expect statuses(edited(["ntp server = tick", "no neighbor east import"])) == "TTP"
}

test "an edit that relies on a trial is held until that's confirmed" {
  var ledger = edited(["neighbor east import = NEW"])
  expect statuses(ledger) == "TTH"
  ledger.confirm(1, at(1m))
  expect statuses(ledger) == "PTP"
}

test "edits that were saved together only go with the trial that each relies on" {
  left =
    after_undoing(1, ["neighbor east import = NEW", "route via = 192.0.2.9", "ntp server = tick"])
  expect left.get("neighbor east import") == "OLD"
  expect left.has("route via") and left.has("ntp server")
}

test "an edit goes with another that it uses, even if that relies on a different trial" {
  left = after_undoing(2, ["neighbor east import = NEW EXTRA", "policy EXTRA = 192.0.2.9"])
  expect left.get("neighbor east import") == "OLD" and not left.has("policy EXTRA")
}

test "a definition comes back with the edit that stopped using it" {
  left = after_undoing(1, ["no policy OLD", "neighbor east import = NEW"])
  expect left.get("neighbor east import") == "OLD" and left.has("policy OLD")
}

test "one number in the same property doesn't tie two edits" {
  left = after_undoing(2, ["eth0 mtu = 9216", "eth2 mtu = 9216"])
  expect left.get("eth0 mtu") == "1500" and left.get("eth2 mtu") == "9216"
}

test "removing a used name's permanent definition goes with the edit that adds another" {
  var ledger = ledger_of(["policy in peers = deny", "neighbor east import = peers"])
  _ = ledger.add(trial(["eth1 address = 192.0.2.9/31"]))
  found = config.parse(
    "policy out peers = 192.0.2.9\nneighbor east import = peers\neth1 address = 192.0.2.9/31"
  )

  take_in(edit ledger, found, Moment.epoch())
  ledger.roll_back(at(1m), canceled: 1)
  expect ledger.settings == config.parse("policy in peers = deny\nneighbor east import = peers")
}
