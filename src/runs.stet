// Which changes the script has loaded into the running system, and what follows from a run's end.
part of ledger

const retry_after = 5s

// A point in the ledger's history. The counts only grow, and the settings only change with one.
pub data Revision { changes: Size, rollbacks: Size, comebacks: Size = 0 }

pub fn Revision.includes(self, other: Revision) -> Bool {
  @changes >= other.changes and @rollbacks >= other.rollbacks and @comebacks >= other.comebacks
}

// Why a run failed, and the last lines that the script printed.
pub data Fault { reason: Text, printed: List<Text> = [] }

// The failure of a run that wasn't a trial's.
pub data Setback { revision: Revision, fault: Fault, retry: Deadline }

// A run is only recorded when it ends, so one that a crash cuts short is still due.
pub data Runs {
  loaded: Revision,  // By the latest run to succeed. Until one has, it's where the script came in.
  has_succeeded: Bool = false,
  setback: Setback? = none,   // The latest, until a run succeeds.
  before_comeback: Size = 0,  // This many changes count as applied, whether or not they're loaded.
}

// A run to be made. It's a trial's own if that's waiting for one.
pub data Run { revision: Revision, trial: Id? }

pub fn Ledger.revision(self) -> Revision {
  Revision { changes: @changes.size, rollbacks: @rollbacks.size, comebacks: @comebacks }
}

// All that came before the script counts as applied. But one that comes back has to catch up.
pub fn Ledger.notice_script(edit self, exists: Bool) {
  claim (@runs is not none) == exists
  claim if exists == ((old @runs) is not none) { identical(self, old self) }

  // A run is due unless the script is new, or what it last loaded is still the latest.
  claim @is_run_due() == (exists and (old self).is_behind())

  // It changes no setting and no change's fate, and no earlier trial waits for a run of its own.
  claim identical(@changes, old @changes) and identical(@settings, old @settings)
  claim if (old @runs) is none {
    every id in 0..@changes.size { @is_applied(id) }
  }

  if exists == (@runs is not none) { return }
  if not exists {
    @set_aside = @runs.take()
    return
  }

  runs = @set_aside.take() else {
    @runs = Runs { loaded: @revision() }
    return
  }

  if runs.loaded != @revision() { @comebacks += 1 }
  @runs = Runs { ..runs, before_comeback: @changes.size }
}

// The folder has or has had a script, and there's something that it hasn't loaded.
spec fn Ledger.is_behind(self) -> Bool {
  (@runs else @set_aside) is some(runs) and runs.loaded != @revision()
}

pub fn Ledger.is_applied(self, id: Int) -> Bool {
  @runs is not some(runs) or id < runs.loaded.changes or id < runs.before_comeback
}

pub fn Ledger.is_run_due(self) -> Bool { @runs is some(runs) and runs.loaded != @revision() }

pub fn Ledger.setback(self) -> Setback? { (try @runs).setback }

// How long it is until a failed run is tried again. A change since then doesn't wait for that.
pub fn Ledger.time_to_retry(self, now: Instant) -> Duration? {
  last = try @setback()
  if last.revision == @revision() { last.retry.time_left(now) } else { none }
}

// Returns none unless a run should begin now.
pub fn Ledger.next_run(self, now: Instant) -> Run? {
  // A run that's due is only put off after a failure with the same configuration.
  claim (result is not none)
    == (@is_run_due()
      and not (@setback() is some(last)
        and last.revision == @revision()
        and not last.retry.has_passed(now)))

  // It's of the latest configuration, and is only a trial's if that hasn't been applied.
  claim if result is some(run) {
    run.revision == @revision()
      and if run.trial is some(id) {
        @awaits_run(id)
      } else {
        every id in 0..@changes.size { not @awaits_run(id) }
      }
  }

  if not @is_run_due() or @time_to_retry(now) is not none { return none }
  Run { revision: @revision(), trial: @unapplied_trial() }
}

spec fn Ledger.awaits_run(self, id: Id) -> Bool {
  id < @changes.size and @changes[id].status is :on_trial(_) and not @is_applied(id)
}

// There's at most one, since a trial only starts once those before it have had their runs.
fn Ledger.unapplied_trial(self) -> Id? {
  for id, change in @changes {
    if change.status is :on_trial(_) and not @is_applied(id) { return id }
  }

  none
}

// The run succeeded unless it has a fault.
pub fn Ledger.end_run(edit self, run: Run, fault: Fault?, now: Instant) {
  claim @changes.size == (old @changes).size and (@runs is none) == ((old @runs) is none)

  // A change only comes to count as applied by a run that had it, and succeeded.
  claim every id in 0..@changes.size {
    if @is_applied(id) {
      (old self).is_applied(id) or (fault is none and id < run.revision.changes)
    }
  }

  // A run stays due until one succeeds with the latest configuration.
  claim if (old self).is_run_due() {
    @is_run_due() == (fault is not none or run.revision != (old self).revision())
  }

  // Nothing is undone or brought back unless a trial's own run has failed.
  claim if fault is none or run.trial is none {
    identical(@changes, old @changes) and identical(@settings, old @settings)
  }

  // Then that trial goes, and besides it only what's overdue or relies on an undone change.
  claim if fault is not none
      and run.trial is some(id)
      and (old self).awaits_run(id)
      and id < run.revision.changes
      and (old self).revision().includes(run.revision)
      and run.revision.comebacks == old @comebacks {
    @changes[id].is_undone()
  }

  claim every id, was in old @changes {
    @changes[id].status == was.status or has_to_go(was, now, run.trial == id, @changes)
  }

  // The script may have been removed during the run, and even put back, or the ledger deleted.
  runs = @runs else return
  if run.revision.comebacks != @comebacks { return }
  if not @revision().includes(run.revision) or runs.loaded.includes(run.revision) { return }

  if fault is not some(cause) {
    @runs = Runs { loaded: run.revision, has_succeeded: true }
  } else if run.trial is some(id) {
    @roll_back(now, canceled: id, why: :not_applied(cause))
  } else {
    retry = Deadline { start: now, length: retry_after }
    @runs = Runs { ..runs, setback: Setback { revision: run.revision, fault: cause, retry } }
  }
}

// `not_wanted` is for what came before the script, or if there's none.
pub type Progress = due | loaded | failed(Setback) | not_wanted

// What has come of the runs that had this revision, or a later one.
pub fn Ledger.progress(self, revision: Revision) -> Progress {
  runs = @runs else return :not_wanted
  if runs.loaded.includes(revision) {
    return if runs.has_succeeded { :loaded } else { :not_wanted }
  }

  if runs.setback is some(last) and last.revision.includes(revision) { :failed(last) } else { :due }
}
