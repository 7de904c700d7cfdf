import ./config
import ./examples { at, ledger_of, statuses, trial }

test "a trial takes effect at once, and is permanent once it's confirmed" {
  var ledger = ledger_of(["a = 1", "b = 2"])
  expect ledger.add(trial(["a = 5", "no b", "c = 3"])) == 1
  expect ledger.settings == config.parse("a = 5\nc = 3") and statuses(ledger) == "T"
  ledger.confirm(1, at(1m))
  expect ledger.settings == config.parse("a = 5\nc = 3") and statuses(ledger) == "P"
}

test "a confirmation at the deadline is too late" {
  var ledger = ledger_of([])
  ledger.confirm(ledger.add(trial(["a = 1"])), at(5m))
  expect statuses(ledger) == "T"
}

test "a change is held until all that it relies on is permanent" {
  var ledger = ledger_of([])
  for proposal in [trial(["a = 1"]), trial(["b = 1"]), trial(["a = 2", "b = 2"])] {
    _ = ledger.add(proposal)
  }

  _ = ledger.add(trial(["c = 1"], needs: [3]))
  for (id, expected) in [(4, "TTTH"), (3, "TTHH"), (1, "PTHH"), (2, "PPPP")] {
    ledger.confirm(id, at(1m))
    expect statuses(ledger) == expected
  }
}

test "an expiry takes its dependents with it, confirmed or not, and nothing else" {
  var ledger = ledger_of(["a = 0", "b = 0"])
  _ = ledger.add(trial(["z = 1"], 1h))
  _ = ledger.add(trial(["a = 1", "no b"]))
  _ = ledger.add(trial(["a = 2", "c = 1"], 1h))
  _ = ledger.add(trial(["d = 1"], 1h, needs: [3]))
  _ = ledger.add(trial(["e = 1"]))
  for id in [3, 5] { ledger.confirm(id, at(1m)) }

  ledger.roll_back(at(5m - 1ms))
  expect statuses(ledger) == "TTHTP" and ledger.rollbacks.is_empty()

  ledger.roll_back(at(5m))
  expect statuses(ledger) == "TUUUP"
  expect ledger.settings == config.parse("a = 0\nb = 0\ne = 1\nz = 1")
  expect ledger.changes[4].status == :undone(:relied_on(3))
  expect ledger.rollbacks == [Rollback { at: at(5m).date, undone: [2, 3, 4], survivors: [1, 5] }]
}

test "undoing the later of two trials of a setting goes back to the earlier" {
  var ledger = ledger_of(["a = 0"])
  for proposal in [trial(["a = 1"]), trial(["a = 2"])] { _ = ledger.add(proposal) }
  ledger.roll_back(at(1m), canceled: 2)
  expect statuses(ledger) == "TU" and ledger.settings == config.parse("a = 1")
}

type Few = Int where 0 <= it <= 3
type Pick = Int where 0 <= it <= 7

type Step =
  | start(first: (Few, Few?), second: (Few, Few?), minutes: Few, also_needs: Pick)
  | confirm(Pick)
  | cancel(Pick)
  | wait

type Steps = List<Step> where it.size <= 40

// The model never undoes anything. It keeps what each engineer did, and works out from the spec's
// words what ought to be left.
type Attempt {
  values: Map<Text, Text?>,
  ends: Duration,
  needs: List<Id>,
  is_confirmed: Bool = false,
  is_lost: Bool = false,
}

// Each attempt's letter, as `statuses` writes it.
fn fates(attempts: [Attempt]) -> List<Text> {
  var letters = List<Text>()
  for attempt in attempts {
    letter = if attempt.is_lost or attempt.needs.any(need => letters[need] == "U") {
      "U"
    } else if not attempt.is_confirmed {
      "T"
    } else if attempt.needs.all(need => letters[need] == "P") {
      "P"
    } else {
      "H"
    }

    letters.push(letter)
  }

  letters
}

fn is_open(attempts: [Attempt], id: Id) -> Bool {
  id < attempts.size and fates(attempts)[id] is "T" | "H"
}

fn request(choice: (Few, Few?)) -> Text {
  (name, value) = choice
  if value is some(number) { "s{name} = {number}" } else { "no s{name}" }
}

test "the configuration is as if the undone changes had never been made" (steps: Steps) {
  var ledger = ledger_of(["s0 = 0", "s1 = 1"]), time = 0s
  original: Map<Text, Text?> = Map.of_pairs([("s0", some("0")), ("s1", some("1"))])
  var attempts: List<Attempt> = [
    Attempt { values: original, ends: 0s, needs: [], is_confirmed: true },
  ]
  for step in steps {
    match step {
      :start(first, second, minutes, also_needs) => {
        ends = time + 1m * (minutes + 1)
        var needs = List<Id>()
        if is_open(attempts, also_needs) { needs.push(also_needs) }
        proposal = trial([request(first), request(second)], ends, needs)
        for id, earlier in attempts {
          if is_open(attempts, id) and earlier.values.any((name, _) => proposal.values.has(name)) {
            needs.push(id)
          }
        }

        expect ledger.add(proposal) == attempts.size
        attempts.push(Attempt { values: proposal.values, ends, needs })
      }
      :confirm(id) => if id < attempts.size {
        ledger.confirm(id, at(time))
        if is_open(attempts, id) { attempts[id].is_confirmed = true }
      }
      :cancel(id) => {
        ledger.roll_back(at(time), canceled: id)
        if is_open(attempts, id) { attempts[id].is_lost = true }
      }
      :wait => {
        time += 1m
        ledger.roll_back(at(time))
        for edit attempt in attempts {
          if time >= attempt.ends and not attempt.is_confirmed { attempt.is_lost = true }
        }
      }
    }

    letters = fates(attempts)
    var expected = Map<Text, Text>()
    for id, attempt in attempts {
      if letters[id] == "U" { continue }
      for name, value in attempt.values {
        if value is some(text) { expected[name] = text } else { _ = expected.swap_remove(name) }
      }
    }

    expect statuses(ledger) == letters[1..].join("") and ledger.settings == expected
  }
}

const unreachable = Fault { reason: "unreachable" }

// Trial 1 is from before the script, and trial 2 is waiting for its run.
fn awaiting_run() -> Ledger {
  var ledger = ledger_of([])
  _ = ledger.add(trial(["a = 1"]))
  ledger.notice_script(true)
  expect not ledger.is_run_due()
  _ = ledger.add(trial(["b = 1"]))
  ledger
}

fn Ledger.begin_run(self, time: Duration) -> Run { @next_run(at(time)) else panic("a run is due") }

test "a trial is confirmed once its run has succeeded, or the script has gone" {
  var ledger = awaiting_run()
  for id in [1, 2] { ledger.confirm(id, at(1s)) }
  expect statuses(ledger) == "PT"
  if each(true, false) {
    ledger.end_run(ledger.begin_run(1s), none, at(2s))
  } else {
    ledger.notice_script(false)
  }

  ledger.confirm(2, at(3s))
  expect statuses(ledger) == "PP" and not ledger.is_run_due()
}

test "a trial whose run fails is undone with what relies on it, and another run is due at once" {
  var ledger = awaiting_run()
  run = ledger.begin_run(0s)
  _ = ledger.add(Proposal { ..trial(["b = 2"]), deadline: none })
  ledger.end_run(run, unreachable, at(1s))
  expect statuses(ledger) == "TUU"
    and ledger.changes[2].status == :undone(:not_applied(unreachable))
  expect ledger.begin_run(1s).trial is none and ledger.setback() is none
}

test "a run that isn't a trial's undoes nothing, and is tried again after 5 s or a change" {
  var ledger = awaiting_run()
  ledger.roll_back(at(0s), canceled: 2)
  ledger.end_run(ledger.begin_run(0s), unreachable, at(1s))
  expect statuses(ledger) == "TU" and ledger.is_run_due() and ledger.next_run(at(5999ms)) is none
  ledger.end_run(ledger.begin_run(6s), unreachable, at(7s))
  ledger.roll_back(at(7s), canceled: 1)
  expect ledger.setback()?.fault == unreachable
  ledger.end_run(ledger.begin_run(7s), none, at(8s))
  expect ledger.setback() is none and not ledger.is_run_due()
}

test "a change during a run isn't loaded by it" {
  var ledger = awaiting_run()
  run = ledger.begin_run(0s)
  ledger.roll_back(at(1s), canceled: 2)
  ledger.end_run(run, each(none, unreachable), at(2s))
  expect ledger.changes[2].status == :undone(:canceled) and ledger.begin_run(2s).trial is none
}

test "a run counts for nothing once the script has been removed, or the ledger deleted" {
  var ledger = awaiting_run()
  run = ledger.begin_run(0s)
  if each(true, false) { ledger.notice_script(false) } else { ledger = ledger_of([]) }
  ledger.notice_script(each(true, false))
  before = copy ledger
  ledger.end_run(run, each(none, unreachable), at(1s))
  expect ledger == before
}

type ScriptStep = start(Few) | undo(Pick) | move_script | begin_run | end_run(has_succeeded: Bool)
type ScriptSteps = List<ScriptStep> where it.size <= 40

// The model keeps what the running system has, and goes by README.md's words for when a run is
// due.
test "however the script comes and goes, a run is due until the system has caught up" (
  steps: ScriptSteps,
) {
  var ledger = ledger_of([]), time = 0s, has_script = false, has_had_script = false, is_due = false
  var running = copy ledger.settings, under_way: (Run, Settings)? = none, is_run_current = false
  for step in steps {
    time += 5s
    before = statuses(ledger)
    match step {
      :start(value) => _ = ledger.add(trial(["s{value} = {time}"], 1h))
      :undo(id) => ledger.roll_back(at(time), canceled: id)
      :move_script => {
        has_script = not has_script
        ledger.notice_script(has_script)
        if not has_had_script { (running, is_due) = (ledger.settings, false) }
        (has_had_script, is_run_current) = (true, false)
        expect ledger.pending().all(id => ledger.is_applied(id))
      }
      :begin_run => if under_way is none and ledger.next_run(at(time)) is some(run) {
        (under_way, is_run_current) = ((run, ledger.settings), true)
      }
      :end_run(has_succeeded) => if under_way.take() is some((run, settings)) {
        ledger.end_run(run, if has_succeeded { none } else { unreachable }, at(time))
        if has_succeeded { running = settings }
        if has_succeeded and is_run_current { is_due = false }
      }
    }

    if statuses(ledger) != before { (is_due, is_run_current) = (true, false) }
    expect ledger.is_run_due() == (has_script and is_due)
    if has_script and not ledger.is_run_due() { expect running == ledger.settings }
  }
}
