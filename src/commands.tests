import random
import ./examples { at, ledger_of, statuses }
import ./hand_edits

fn trial_of(requests: [Text], needs: [Id] = []) -> Trial {
  Trial { author: "ann", requests, length: 5m, needs }
}

// Trial 2 uses the name that trial 1 introduces.
fn two_trials() -> Ledger {
  var ledger = ledger_of(["mtu = 1500"])
  _ = start(edit ledger, trial_of(["policy NEW = deny"]), at(0s))
  _ = start(edit ledger, trial_of(["import = NEW"]), at(1m))
  ledger
}

test "a mistaken trial is refused whole" {
  var ledger = two_trials()
  requests: List<Text> =
    each(["a = 1", "oops"], ["a = 1", "no a"], ["a = 1", "no mut"], ["mtu=1500"])
  expect start(edit ledger, trial_of(requests), at(2m)) fails Refusal { .. }
  expect ledger == two_trials()
}

test "repeating a value relies on its trial, and repeating a permanent one is no change" {
  var ledger = two_trials()
  _ = start(edit ledger, trial_of(["mtu = 1500", "import = NEW"]), at(2m))
  expect ledger.changes[3].edits.keys() == ["import"] and ledger.changes[3].needs.has(2)
}

test "an engineer can name a change to rely on, unless it's gone" {
  var ledger = two_trials()
  _ = start(edit ledger, trial_of(["a = 1"], needs: [2]), at(2m))
  _ = undo(edit ledger, 2, at(2m))
  expect statuses(ledger) == "TUU"
  expect start(edit ledger, trial_of(["a = 1"], needs: [each(2, 9)]), at(2m)) fails Refusal { .. }
}

test "a confirmation says what it's held for, and what it has freed" {
  var ledger = two_trials()
  held = confirm(edit ledger, 2, at(2m))
  expect held.outcome == :held and held.lines[0].ends_with("it relies on 1.")
  expect confirm(edit ledger, 1, at(2m)) == Answer {
    lines: ["Confirmed: change 1 is permanent.", "No longer held, and now permanent: 2."],
  }

  expect confirm(edit ledger, 2, at(9h)) == Answer { lines: ["Confirmed: change 2 is permanent."] }
  expect undo(edit ledger, 2, at(9h)) fails Refusal { .. }
}

test "a confirmation in time is lost if what it relies on has expired" {
  var ledger = two_trials()
  expect confirm(edit ledger, 2, at(5m)) == Answer {
    lines: ["Too late: change 2 was undone, because it relied on 1."],
    outcome: :lost,
    about_rollback: 0,
  }
}

// The model watches the settings, and keeps the changes that it saw alter each.
test "a confirmation tells of just the settings that no longer stand, and who altered each" (
  seed: u32,
) {
  var rng = random.new(seed), ledger = ledger_of(["a = 0", "b = 0"])
  var left: List<Map<Text, Text?>> = [Map()], alterers = Map<Text, List<Id>>()
  for _ in 0..16 {
    var names: List<Text> = ["a", "b", "c"], requests = List<Text>(), wanted = copy ledger.settings
    rng.shuffle(edit names)
    for name in names[..=rng.below(3)] {
      value: Text? = if rng.below(4) == 0 { none } else { "{rng.below(2)}" }
      requests.push(if value is some(text) { "{name} = {text}" } else { "no {name}" })
      config.set(edit wanted, name, value)
    }

    before = copy ledger.settings
    picked = rng.below(ledger.changes.size)
    match rng.below(6) {
      0..=2 => _ = start(edit ledger, trial_of(requests), at(0s)) catch _ { continue }
      3 => hand_edits.take_in(edit ledger, wanted, at(0s).date)
      4 => ledger.confirm(picked, at(0s))
      else => ledger.roll_back(at(0s), canceled: picked)
    }

    for id in left.size..ledger.changes.size {
      left.push(Map())
      for name, _ in ledger.changes[id].edits {
        left[id][name] = wanted.get(name)
        if wanted.get(name) != before.get(name) { alterers.get_or_insert(name, []).push(id) }
      }
    }

    for id in 1..ledger.changes.size {
      var expected = List<Text>(), confirmed = copy ledger
      for name, value in left[id] {
        if ledger.changes[id].is_undone() or ledger.settings.get(name) == value { continue }
        by = alterers[name].last_where(other => not ledger.changes[other].is_undone())
          else panic("something altered it")
        expected.push(
          if ledger.settings.get(name) is some(now) {
            "But change {by} has since set {name} = {now}."
          } else {
            "But change {by} has since removed {name}."
          }
        )
      }

      lines = confirm(edit confirmed, id, at(0s)).lines
      expect lines.filter(line => line.starts_with("But")) == expected
      expect lines.last_items(expected.size) == expected
    }
  }
}

test "a trial can't be confirmed until it has been applied, but can be too late" {
  var ledger = two_trials()
  ledger.notice_script(true)
  _ = start(edit ledger, trial_of(["a = 1"]), at(1m))
  expect confirm(edit ledger, 3, at(2m)) fails Refusal { .. }
  expect confirm(edit ledger, 1, at(2m)).outcome == :done and statuses(ledger) == "PTT"
  expect confirm(edit ledger, 3, at(6m)).outcome == :lost
}

fn from(start: Duration, length: Duration) -> Deadline { Deadline { start: at(start), length } }

test "an extension changes one trial's deadline, and nothing else" {
  var ledger = two_trials(), expected = copy two_trials().changes
  expect extend(edit ledger, 1, from(4m, 20m), at(4m))
    == Answer { lines: ["Trial 1 has a new deadline. Confirm it within 20m, or lose it."] }
  expected[1].status = :on_trial(from(4m, 20m))
  expect ledger.changes == expected and ledger.settings == two_trials().settings
}

test "an extension that's too late is answered as a confirmation is" {
  var extended = two_trials(), confirmed = two_trials()
  id = each(1, 2)  // The second has time left, but relies on the first.
  answer = extend(edit extended, id, from(5m, 1h), at(5m))
  expect answer.outcome == :lost and answer == confirm(edit confirmed, id, at(5m))
  expect extended == confirmed
}

test "an extended trial still goes with what it relies on" {
  var ledger = two_trials()
  _ = extend(edit ledger, 2, from(2m, 1h), at(2m))
  ledger.roll_back(at(5m))
  expect statuses(ledger) == "UU"
}

test "after a restart an extension holds, unless the date has gone back to before it" {
  var ledger = two_trials()
  _ = extend(edit ledger, 1, from(4m, 20m), at(4m))
  (date, expected) = each((4m, "T"), (24m - 1ms, "T"), (24m, "U"), (3m, "U"))
  ledger.roll_back(Instant { date: at(date).date, boot: "another", uptime: 10s })
  expect statuses(ledger).starts_with(expected)
}
