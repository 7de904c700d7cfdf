// One turn at the shared folder. Every command has one, and first catches up on what's overdue.
import io
import tasks
import ./deadline { Instant }
import ./displaced
import ./hand_edits
import ./ledger { Ledger }
import ./overtaken
import ./saving
import ./store { Store }
import ./supervisor { Supervisor }
import ./unfinished
import ./workers

pub type Session {
  pub readonly store: Store,

  // Read while holding the lock. So of a confirmation and an expiry, the one that gets the lock
  // first also has the earlier time, and the other finds its result in the ledger.
  pub readonly now: Instant,

  pub readonly earlier_rollbacks: Size,  // How many there were before this turn.
  pub readonly supervisor: Supervisor,
}

// No trial can start, because someone is partway through an edit by hand.
pub type BeingEdited {}

// Which time a turn goes by. The two differ if it has to wait for someone's edit by hand.
pub type Timing =
  | on_arrival  // When it got the lock, so that the wait can't make a confirmation late.
  | when_ready  // After the wait, so that the wait doesn't come out of a new trial's time.

// Takes in any edits by hand, and undoes what has expired. That's saved at once, so it stands even
// if the command is then refused.
pub fn Session.begin(timing: Timing = :when_ready) -> Session {
  // Whatever the command is, it finds every trial whose time is up already undone.
  claim if succeeds {
    every change in result.store.ledger.changes { not change.is_overdue(result.now) }
  }

  store = Store.open()
  var session = Session {
    now: if timing is :on_arrival { store.locks.taken_at } else { Instant.now() },
    earlier_rollbacks: store.ledger.rollbacks.size,
    store,
    supervisor: Supervisor.new(),
  }

  for name in displaced.closed(session.store.folder) { session.carry_over(name) }
  missed = overtaken.first_missed(session.store.folder)
  edited = session.ledger_with_edits(missed)
  var ledger = copy edited
  ledger.roll_back(session.now)
  ledger.set_unfinished(unfinished.survivors(edited, ledger, session.now))
  session.record(ledger)
  if missed is some(first) and not session.store.is_being_edited() {
    overtaken.unmark(session.store.folder, first)
  }

  session.supervisor.after_save(session.store.folder, session.store.ledger)
  session.supervisor.replace_dead_watchers(session.store.folder, session.store.ledger)
  session
}

// `missed` is the first rollback that an overtaken editor has missed.
fn Session.ledger_with_edits(self, missed: Size?) -> Ledger {
  var ledger = copy @store.ledger
  ledger.notice_script(@store.uses_script)
  found = @store.settings()
  if missed is some(first) { hand_edits.take_in_stale(edit ledger, found, first, @now) }
  unfinished.take_in_others(edit ledger, found, @store.unfinished_edits(ledger.settings), @now.date)
  ledger
}

// A displaced writer's lines may be from an old copy. What others have saved since isn't, so it's
// taken in before the two are mixed, unless an overtaken editor makes that suspect too.
fn Session.carry_over(edit self, name: Str) {
  if overtaken.first_missed(@store.folder) is none { @record(@ledger_with_edits(none)) }
  @store.carry_over(name)
}

// Goes by the present from here on, in a turn that began `on_arrival`.
pub fn Session.update_time(edit self) { @now = Instant.now() }

// Saves what a command or a run has done to the ledger. Besides recording it, this drops any
// unfinished edit that relied on what was undone, and dismisses the workers that are left idle.
pub fn Session.save(edit self, take ledger: Ledger) {
  ledger.set_unfinished(unfinished.survivors(@store.ledger, ledger, @now))
  @record(ledger)
  @supervisor.after_save(@store.folder, @store.ledger)
}

// The step that every save shares: it launches the workers that the ledger needs, and writes it as
// it is. `begin` calls this directly, since it may record several times before it dismisses any.
fn Session.record(edit self, take ledger: Ledger) {
  // A new trial may cut its author off the moment that it's saved, so its watcher starts first.
  claim before Store.save(_, saved) {
    every id in (old @store.ledger.changes).size..saved.changes.size {
      saved.changes[id].status is not :on_trial(_) or workers.launch(_, :watcher(id)) returned _
    }
  }

  // Nor is a deadline brought forward until there's a watcher that will see it.
  claim before Store.save(_, saved) {
    every id in 0..(old @store.ledger.changes).size {
      if (old @store.ledger).deadline(id)?.time_left(old @now) is some(had)
          and saved.deadline(id) is some(deadline)
          and (deadline.time_left(old @now) else 0s) < had {
        workers.launch(_, :watcher(id)) returned _
      }
    }
  }

  if @store.is_being_edited() or not ledger.unfinished.is_empty() {
    added = ledger.changes[@store.ledger.changes.size..]
    if added.any(change => change.status is :on_trial(_)) { fail BeingEdited {} }
  }

  @supervisor.before_save(@store.folder, @store.ledger, ledger, @now)
  if @store.is_being_edited() { overtaken.mark(@store.folder, @store.ledger.rollbacks.size) }
  @store.save(ledger)
}

pub fn Session.is_clear_of_runs(self) -> Bool {
  @supervisor.is_clear_of_runs(@store.folder, @store.ledger)
}

// Ends the turn, and waits until another is worth taking. Returns true if that's because the ledger
// has been saved again, and false if a run needs a runner.
pub fn Session.wait_for_news(take self) -> Bool {
  @supervisor.check_runner()
  folder = io.Folder.open_to_edit(".")
  seen = folder.stat(saving.ledger_name)
  retry_at = Clock.monotonic() + (@store.ledger.time_to_retry(@now) else 0s)
  _ = take self
  while tasks.sleep(20ms) is :woke {
    needs_runner = Clock.monotonic() >= retry_at and not workers.is_running(folder, :runner)
    if folder.stat(saving.ledger_name) != seen { return true }
    if needs_runner { break }
  }

  false
}

pub fn Session.retire_runner(edit self, post: workers.Post) {
  @supervisor.retire_runner(post, @store.folder, @store.ledger, @now)
}
