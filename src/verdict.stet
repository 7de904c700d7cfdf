// What `start` and `undo` add to their answers once their runs have ended.
import ./commands { Answer, rollback_of }
import ./deadline { Instant }
import ./ledger { Id, Ledger, Progress, Revision, Setback }
import ./report

pub type Awaited =
  | trial(Id)
  | undo(id: Id, known: Setback?)  // A failure from before the command isn't its answer.

// Returns none while there's more to wait for.
pub fn of(awaited: Awaited, ledger: Ledger, now: Instant) -> Answer? {
  match awaited {
    :trial(id) => of_trial(ledger, id, now)
    :undo(id, known) => of_undo(ledger, id, known)
  }
}

fn of_trial(ledger: Ledger, id: Id, now: Instant) -> Answer? {
  // The ledger may have been deleted meanwhile.
  status = (ledger.changes.get(id) else return Answer { lines: [] }).status
  :undone(cause) = status else {
    progress = ledger.progress(Revision { changes: id + 1, rollbacks: 0 })

    // If the script has been away meanwhile, the trial gets no run of its own.
    return if_loaded(
      if progress is not :loaded and ledger.is_applied(id) { :not_wanted } else { progress }
    )
  }

  answer = Answer {
    lines: ["Change {id} was {report.status(status, now)}."],
    outcome: :lost,
    about_rollback: rollback_of(ledger, id),
  }

  :not_applied(fault) = cause else return answer
  restoring: Text = match progress_of_undo(ledger, id) {
    :due => return none
    :loaded => "the system has been restored"
    :failed(setback) => report.setback("restoring the system", setback)
    :not_wanted => "the script has gone, so the system hasn't been restored"
  }

  run_reports: List<Text> = [report.fault("change {id} couldn't be applied", fault), restoring]
  Answer { ..answer, outcome: :not_applied, run_reports }
}

fn of_undo(ledger: Ledger, id: Id, known: Setback?) -> Answer? {
  progress = progress_of_undo(ledger, id)
  :failed(setback) = progress else return if_loaded(progress)
  if setback == known { return none }
  Answer {
    lines: [],
    outcome: :not_applied,
    run_reports: [report.setback("applying the undo", setback)],
  }
}

fn progress_of_undo(ledger: Ledger, id: Id) -> Progress {
  at = rollback_of(ledger, id) else return :not_wanted
  ledger.progress(Revision { changes: id + 1, rollbacks: at + 1 })
}

fn if_loaded(progress: Progress) -> Answer? {
  match progress {
    :loaded => Answer { lines: ["Applied."] }
    :not_wanted => Answer { lines: [] }
    :due | :failed(_) => none
  }
}
