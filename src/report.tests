import ./examples { at, ledger_of, trial }

expect length(999ms) == "999ms" and length(61.9s) == "1m1s" and length(48h + 5s) == "48h5s"

test "a rollback's report says what went, why, and what survived" {
  var ledger = ledger_of(["a = 0"])
  for proposal in [trial(["a = 1"]), trial(["no a"], 1h), trial(["b = 1"], 1h)] {
    _ = ledger.add(proposal)
  }

  ledger.roll_back(at(5m))
  expect rollback(ledger, ledger.rollbacks[0], at(5m)).join("\n") == """
    Undone at 1970-01-01T00:05:00Z: 1, 2. Survived: 3.
    change 1 by ann at 1970-01-01T00:00:00Z: undone, because it wasn't confirmed in time
      - a = 0
      + a = 1
    change 2 by ann at 1970-01-01T00:00:00Z: undone, because it relied on 1
      - a = 1
      relies on 1: both change a
    change 3 by ann at 1970-01-01T00:00:00Z: on trial, 55m left
      + b = 1
    """
}

test "a value can't take over the reader's terminal" {
  var ledger = ledger_of(["banner = \u{1b}[2J"])
  id = ledger.add(trial(["no banner"]))
  expect change(ledger, id, at(0s))[1] == "  - banner = \u{fffd}[2J"
}

test "nor can a value that has overwritten a trial's" {
  var ledger = ledger_of([]), proposal = trial([])
  proposal.values["banner"] = "\u{1b}[2J"
  _ = ledger.add(proposal)
  expect overwritten(ledger, "banner") == "But change 1 has since set banner = \u{fffd}[2J."
}

type Number = Int where 1 <= it <= 12

test "a report names just the changes in its record, each on the right side" (
  first: Number,
  others: List<Number>,
  survivors: List<Number>,
) {
  var ledger = ledger_of([])
  for n in 1..=12 { _ = ledger.add(trial(["s{n} = 1"])) }
  undone: List<Id> = [Id(first)] + others.map(n => Id(n))
  record = Rollback { at: at(0s).date, undone, survivors: survivors.map(n => Id(n)) }
  lines = rollback(ledger, record, at(0s))

  (went, stayed) = lines[0].cut_text("Survived")
  expect ids_in(went) == record.undone and ids_in(stayed else "") == record.survivors
  expect lines
      .filter(line => line.starts_with("change "))
      .flat_map(line => ids_in(line.cut_text(" by ").0))
    == record.undone + record.survivors
}

fn ids_in(text: Str) -> List<Id> {
  text.words().filter_map(word => Id.of(try word.trim_chars(ascii_set(",.")).to_int()))
}
