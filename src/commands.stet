// What each command does to a ledger that's up to date, and what it answers.
import ./config { Values }
import ./deadline { Deadline, Instant }
import ./ledger { Id, Ledger, Proposal, Reason, has_to_go, is_record_of }
import ./reliance
import ./report
import ./verdict { Awaited }

// What a command has to say, besides the rollbacks that it made itself.
pub data Answer {
  lines: List<Text>,
  outcome: Outcome = :done,
  about_rollback: Size? = none,  // An earlier rollback that should be reported too.
  run_reports: List<Text> = [],  // For standard error: why a run failed, and what followed.
  awaited: Awaited? = none,      // The run that the command goes on to wait for.
}

pub table Outcome | exit_code: u8 {
  done            | 0
  held            | 3
  lost            | 4
  not_applied     | 5
}

// The command can't be carried out, and has changed nothing.
pub data Refusal { message: Text }

pub data Trial {
  author: Text,
  requests: List<Text>,
  length: Duration,
  needs: List<Id> = [],
  ignored: List<Text> = [],
}

pub fn start(edit ledger: Ledger, trial: Trial, now: Instant) -> Answer {
  spec id_given = (old ledger.changes).size
  claim if fails { identical(ledger, old ledger) }

  // It adds one trial, with the time that was asked for, and leaves the other changes as they were.
  claim if succeeds {
    ledger.changes.size == id_given + 1
      and ledger.changes[id_given].status
        == :on_trial(Deadline { start: now, length: trial.length })
      and every id, was in old ledger.changes { ledger.changes[id].status == was.status }
  }

  // The trial sets what was asked, and relies on just what was found and what its author named.
  claim if values_to_set(old ledger, trial.requests) returns values {
    if can_rely_on(old ledger, trial.needs) {
      succeeds
        and (every name: Text {
          ledger.settings.get(name) == (values.get(name) else (old ledger.settings).get(name))
        })
        and every id in 0..id_given {
          ledger.changes[id_given].needs.has(id)
            == (reliance.find(old ledger, values, trial.ignored).has(id)
              or (trial.needs.has(id) and (old ledger).is_pending(id)))
        }
    } else {
      fails
    }
  } else {
    fails
  }

  id = add_trial(edit ledger, trial, now)
  headline = "Trial {id} has started. Confirm it within {report.length(trial.length)}, or lose it."
  Answer {
    lines: [headline] + report.change(ledger, id, now),
    awaited: if ledger.runs is none { none } else { :trial(id) },
  }
}

// What `start` would do. The trial is only added to a copy of the ledger.
pub fn preview(take ledger: Ledger, trial: Trial, now: Instant) -> Answer {
  id = add_trial(edit ledger, trial, now)
  Answer { lines: ["Nothing has started. The trial would be:"] + report.change(ledger, id, now) }
}

fn add_trial(edit ledger: Ledger, trial: Trial, now: Instant) -> Id {
  values = values_to_set(ledger, trial.requests)
  needs = with_declared(ledger, reliance.find(ledger, values, trial.ignored), trial.needs)
  deadline = Deadline { start: now, length: trial.length }
  ledger.add(Proposal { author: trial.author, made_at: now.date, values, needs, deadline })
}

spec fn can_rely_on(ledger: Ledger, ids: [Id]) -> Bool {
  every id in ids {
    id < ledger.changes.size and not ledger.changes[id].is_undone()
  }
}

fn with_declared(ledger: Ledger, found: Map<Id, Reason>, declared: [Id]) -> Map<Id, Reason> {
  claim succeeds == can_rely_on(ledger, declared)
  claim if succeeds {
    every id in 0..ledger.changes.size {
      result.has(id) == (found.has(id) or (declared.has(id) and ledger.is_pending(id)))
    }
  }

  var needs = copy found
  for at, need in declared {
    invariant every id in 0..ledger.changes.size {
      needs.has(id) == (found.has(id) or (declared[..at].has(id) and ledger.is_pending(id)))
    }

    check_exists(ledger, need)
    if ledger.changes[need].is_undone() {
      fail Refusal { message: "change {need} has been undone" }
    }

    if ledger.is_pending(need) { _ = needs.get_or_insert(need, :declared) }
  }

  needs
}

fn values_to_set(ledger: Ledger, requests: [Text]) -> Values {
  unsettled = ledger.unsettled()
  var values = Values()
  for text in requests {
    config.Request { name, value } = config.parse_request(text)
      else fail Refusal { message: "expected \"NAME = VALUE\" or \"no NAME\", but got \"{text}\"" }
    if values.has(name) { fail Refusal { message: "{name} is given twice" } }
    if value is none and not ledger.settings.has(name) and not unsettled.has(name) {
      fail Refusal { message: "there's no setting called {name}" }
    }

    values[name] = value
  }

  // Repeating a permanent value is no change, and mustn't tie later changes to this trial.
  values.retain((name, value) => ledger.settings.get(name) != value or unsettled.has(name))
  if values.is_empty() {
    fail Refusal { message: "the configuration has those values already" }
  }

  values
}

fn check_exists(ledger: Ledger, id: Id) {
  if id >= ledger.changes.size { fail Refusal { message: "there's no change {id}" } }
}

// Asking again is harmless, and tells an engineer who missed the answer what it was.
pub fn confirm(edit ledger: Ledger, id: Id, now: Instant) -> Answer {
  // It's only refused if there's no such change, or that's still on trial and hasn't been applied.
  claim fails
    == (id >= (old ledger.changes).size
      or (ledger.changes[id].status is :on_trial(_) and not (old ledger).is_applied(id)))

  // The engineer is told what became of the change.
  claim if succeeds {
    match result.outcome {
      :done => ledger.changes[id].is_permanent()
      :held => ledger.changes[id].status is :held
      :lost => ledger.changes[id].is_undone()
      :not_applied => false
    }
  }

  // An engineer who's told that it's kept is also told of each setting that no longer stands.
  claim if succeeds and result.outcome is not :lost {
    every name, made in ledger.changes[id].edits {
      ledger.settings.get(name) == made.after or result.lines.has(report.overwritten(ledger, name))
    }
  }

  // A late confirmation always loses, even if nobody has undone the trial yet.
  claim if succeeds and (old ledger.changes)[id].is_overdue(now) { result.outcome is :lost }

  // One in time only loses if something that the change relies on has been undone.
  claim if succeeds and result.outcome is :lost {
    not (old ledger.changes)[id].is_pending()
      or (old ledger.changes)[id].is_overdue(now)
      or any need, _ in ledger.changes[id].needs { ledger.changes[need].is_undone() }
  }

  // It confirms nobody else's trial, and only undoes what's overdue and what relies on that.
  claim if succeeds {
    every other, was in old ledger.changes {
      if ledger.changes[other].is_undone() {
        was.is_undone() or has_to_go(was, now, false, ledger.changes)
      } else {
        other == id
          or ledger.changes[other].status == was.status
          or (was.status is :held and ledger.changes[other].is_permanent())
      }
    }
  }

  check_exists(ledger, id)
  ledger.roll_back(now)
  if ledger.changes[id].status is :on_trial(_) and not ledger.is_applied(id) {
    fail Refusal { message: "change {id} hasn't been applied yet, so it can't be confirmed" }
  }

  was_pending = ledger.pending()
  ledger.confirm(id, now)
  change = ledger.changes[id]
  match change.status {
    :permanent => {
      var lines: List<Text> = ["Confirmed: change {id} is permanent."]
      freed = was_pending.filter(other => other != id and not ledger.is_pending(other))
      if not freed.is_empty() {
        lines.push("No longer held, and now permanent: {report.numbers(freed)}.")
      }

      Answer { lines: lines + no_longer_standing(ledger, id) }
    }
    :held => {
      awaited = report.numbers(change.needs.keys().filter(need => ledger.is_pending(need)).sorted())
      lines: List<Text> = [
        "Held: change {id} needs no more confirming, but it relies on {awaited}.",
        "It will be permanent once all that it relies on is, and undone if any of that is undone.",
      ]

      Answer { lines: lines + no_longer_standing(ledger, id), outcome: :held }
    }
    :undone(_) => too_late(ledger, id, now)
    :on_trial(_) => panic("a trial is either confirmed in time or already undone")
  }
}

fn too_late(ledger: Ledger, id: Id, now: Instant) -> Answer {
  Answer {
    lines: ["Too late: change {id} was {report.status(ledger.changes[id].status, now)}."],
    outcome: :lost,
    about_rollback: rollback_of(ledger, id),
  }
}

// A line for each of the change's settings that isn't as it left it.
fn no_longer_standing(ledger: Ledger, id: Id) -> List<Text> {
  require id < ledger.changes.size
  claim every name, made in ledger.changes[id].edits {
    ledger.settings.get(name) == made.after or result.has(report.overwritten(ledger, name))
  }

  var lines = List<Text>()
  for name, made in ledger.changes[id].edits {
    if ledger.settings.get(name) != made.after { lines.push(report.overwritten(ledger, name)) }
  }

  lines
}

pub fn rollback_of(ledger: Ledger, id: Id) -> Size? {
  ledger.rollbacks.find_last_where(rollback => rollback.undone.has(id))
}

// Whether that's in time goes by `now`, which may be earlier than the start of the new deadline.
pub fn extend(edit ledger: Ledger, id: Id, deadline: Deadline, now: Instant) -> Answer {
  // It's refused just if there's no such change, or that's permanent or held.
  claim fails
    == (id >= (old ledger.changes).size or ledger.changes[id].status is :permanent | :held)

  // The engineer is told what became of the change.
  claim if succeeds {
    match result.outcome {
      :done => ledger.changes[id].status == :on_trial(deadline)
      :lost => ledger.changes[id].is_undone()
      :held | :not_applied => false
    }
  }

  // It never saves a trial whose time is up, or brings one back.
  claim if succeeds and result.outcome is :done {
    (old ledger.changes)[id].status is :on_trial(was) and not was.has_passed(now)
  }

  // Any other change only alters by being undone, and none is undone unless it was bound to be.
  claim if id < (old ledger.changes).size {
    every other, was in old ledger.changes {
      if has_to_go(was, now, false, ledger.changes) {
        ledger.changes[other].is_undone()
      } else {
        ledger.changes[other].status == was.status
          or (other == id and was.status is :on_trial(_) and ledger.deadline(id) == deadline)
      }
    }
  }

  // It waits for no run. Unless it finds something to undo, it changes no setting and makes none
  // due.
  claim if succeeds { result.awaited is none }
  claim if ledger.rollbacks.size == (old ledger.rollbacks).size {
    ledger.is_run_due() == (old ledger).is_run_due()
      and every name: Text { ledger.settings.get(name) == (old ledger.settings).get(name) }
  }

  check_exists(ledger, id)
  ledger.roll_back(now)
  match ledger.changes[id].status {
    :permanent => fail Refusal { message: "change {id} is permanent, so it has no deadline" }
    :held => fail Refusal { message: "change {id} is held, so it has no deadline of its own" }
    :undone(_) => too_late(ledger, id, now)
    :on_trial(_) => {
      ledger.extend(id, deadline, now)
      length = report.length(deadline.length)
      Answer { lines: ["Trial {id} has a new deadline. Confirm it within {length}, or lose it."] }
    }
  }
}

pub fn undo(edit ledger: Ledger, id: Id, now: Instant) -> Answer {
  // It's refused just if there's no such change or that's permanent, and otherwise it's true.
  claim fails == (id >= (old ledger.changes).size or (old ledger.changes)[id].is_permanent())
  claim if fails {
    identical(ledger, old ledger)
  } else {
    result.outcome is :done and ledger.changes[id].is_undone()
  }

  // Nothing else goes but what's overdue, and what relies on a change that's undone.
  claim if succeeds {
    every other, was in old ledger.changes {
      ledger.changes[other].status == was.status or has_to_go(was, now, other == id, ledger.changes)
    }
  }

  // If it undoes the change itself, the rollback that it reports is that one.
  claim if succeeds and (old ledger).is_pending(id) {
    result.about_rollback is some(at)
      and at == (old ledger.rollbacks).size
      and at < ledger.rollbacks.size
      and is_record_of(ledger.rollbacks[at], old ledger.changes, ledger.changes)
  }

  check_exists(ledger, id)
  if ledger.changes[id].is_permanent() {
    fail Refusal { message: "change {id} is permanent, so start a new trial to reverse it" }
  }

  ledger.roll_back(now, canceled: id)
  Answer {
    lines: ["Change {id} was {report.status(ledger.changes[id].status, now)}."],
    about_rollback: rollback_of(ledger, id),
    awaited: if ledger.runs is none { none } else { :undo(id, ledger.setback()) },
  }
}

pub fn status(ledger: Ledger, now: Instant) -> Answer {
  var lines = ledger.pending().flat_map(id => report.change(ledger, id, now))
  if lines.is_empty() { lines.push("Nothing is on trial.") }
  if ledger.is_run_due() { lines.insert(0, "Not applied yet.") }
  answer = Answer { lines, about_rollback: Size.of(ledger.rollbacks.size - 1) }
  setback = ledger.setback() else return answer
  Answer {
    ..answer,
    outcome: :not_applied,
    run_reports: [report.setback("applying the configuration", setback)],
  }
}

pub fn log(ledger: Ledger, now: Instant) -> Answer {
  var lines = List<Text>()
  for id in 1..ledger.changes.size { lines.append(report.change(ledger, id, now)) }
  for rollback in ledger.rollbacks { lines.push(report.rollback_summary(rollback)) }
  Answer { lines }
}
