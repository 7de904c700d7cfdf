import ./config
import ./examples { at, ledger_of, statuses, trial }

test "a trial takes effect at once, and is permanent once it's confirmed" {
  var ledger = ledger_of(["a = 1", "b = 2"])
  expect ledger.add(trial(["a = 5", "no b", "c = 3"])) == 1
  expect ledger.settings == config.parse("a = 5\nc = 3") and statuses(ledger) == "T"
  ledger.confirm(1, at(1m))
  expect ledger.settings == config.parse("a = 5\nc = 3") and statuses(ledger) == "P"
}

test "a confirmation at the deadline is too late" {
  var ledger = ledger_of([])
  ledger.confirm(ledger.add(trial(["a = 1"])), at(5m))
  expect statuses(ledger) == "T"
}

test "a change is held until all that it relies on is permanent" {
  var ledger = ledger_of([])
  for proposal in [trial(["a = 1"]), trial(["b = 1"]), trial(["a = 2", "b = 2"])] {
    _ = ledger.add(proposal)
  }

  _ = ledger.add(trial(["c = 1"], needs: [3]))
  for (id, expected) in [(4, "TTTH"), (3, "TTHH"), (1, "PTHH"), (2, "PPPP")] {
    ledger.confirm(id, at(1m))
    expect statuses(ledger) == expected
  }
}
