import ./examples { at, ledger_of, statuses }

fn trial_of(requests: [Text], needs: [Id] = []) -> Trial {
  Trial { author: "ann", requests, length: 5m, needs }
}

// Trial 2 uses the name that trial 1 introduces.
fn two_trials() -> Ledger {
  var ledger = ledger_of(["mtu = 1500"])
  _ = start(edit ledger, trial_of(["policy NEW = deny"]), at(0s))
  _ = start(edit ledger, trial_of(["import = NEW"]), at(1m))
  ledger
}

test "a mistaken trial is refused whole" {
  var ledger = two_trials()
  requests: List<Text> =
    each(["a = 1", "oops"], ["a = 1", "no a"], ["a = 1", "no mut"], ["mtu=1500"])
  expect start(edit ledger, trial_of(requests), at(2m)) fails Refusal { .. }
  expect ledger == two_trials()
}

test "repeating a value relies on its trial, and repeating a permanent one is no change" {
  var ledger = two_trials()
  _ = start(edit ledger, trial_of(["mtu = 1500", "import = NEW"]), at(2m))
  expect ledger.changes[3].edits.keys() == ["import"] and ledger.changes[3].needs.has(2)
}

test "an engineer can name a change to rely on, unless it's gone" {
  var ledger = two_trials()
  _ = start(edit ledger, trial_of(["a = 1"], needs: [2]), at(2m))
  _ = undo(edit ledger, 2, at(2m))
  expect statuses(ledger) == "TUU"
  expect start(edit ledger, trial_of(["a = 1"], needs: [each(2, 9)]), at(2m)) fails Refusal { .. }
}

test "a confirmation says what it's held for, and what it has freed" {
  var ledger = two_trials()
  held = confirm(edit ledger, 2, at(2m))
  expect held.outcome == :held and held.lines[0].ends_with("it relies on 1.")
  expect confirm(edit ledger, 1, at(2m)) == Answer {
    lines: ["Confirmed: change 1 is permanent.", "No longer held, and now permanent: 2."],
  }

  expect confirm(edit ledger, 2, at(9h)) == Answer { lines: ["Confirmed: change 2 is permanent."] }
  expect undo(edit ledger, 2, at(9h)) fails Refusal { .. }
}

test "a confirmation in time is lost if what it relies on has expired" {
  var ledger = two_trials()
  expect confirm(edit ledger, 2, at(5m)) == Answer {
    lines: ["Too late: change 2 was undone, because it relied on 1."],
    outcome: :lost,
    about_rollback: 0,
  }
}
