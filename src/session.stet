// One turn at the shared folder. Every command has one, and first catches up on what's overdue.
import io
import tasks
import ./deadline { Instant }
import ./displaced
import ./hand_edits
import ./ledger { Ledger }
import ./overtaken
import ./saving
import ./store { Store }
import ./unfinished
import ./workers

pub type Session {
  pub readonly store: Store,

  // Read while holding the lock. So of a confirmation and an expiry, the one that gets the lock
  // first also has the earlier time, and the other finds its result in the ledger.
  pub readonly now: Instant,

  pub readonly earlier_rollbacks: Size,  // How many there were before this turn.
  pub readonly warnings: List<Text> = [],
  is_run_unattended: Bool = false,  // A run is due, but its runner or its watcher didn't start.
}

// No trial can start, because someone is partway through an edit by hand.
pub type BeingEdited {}

// Which time a turn goes by. The two differ if it has to wait for someone's edit by hand.
pub type Timing =
  | on_arrival  // When it got the lock, so that the wait can't make a confirmation late.
  | when_ready  // After the wait, so that the wait doesn't come out of a new trial's time.

// Takes in any edits by hand, and undoes what has expired. That's saved at once, so it stands even
// if the command is then refused.
pub fn Session.begin(timing: Timing = :when_ready) -> Session {
  // Whatever the command is, it finds every trial whose time is up already undone.
  claim if succeeds {
    every change in result.store.ledger.changes { not change.is_overdue(result.now) }
  }

  store = Store.open()
  var session = Session {
    now: if timing is :on_arrival { store.locks.taken_at } else { Instant.now() },
    earlier_rollbacks: store.ledger.rollbacks.size,
    store,
  }

  for name in displaced.closed(session.store.folder) { session.carry_over(name) }
  missed = overtaken.first_missed(session.store.folder)
  edited = session.ledger_with_edits(missed)
  var ledger = copy edited
  ledger.roll_back(session.now)
  ledger.set_unfinished(unfinished.survivors(edited, ledger, session.now))
  session.record(ledger)
  if missed is some(first) and not session.store.is_being_edited() {
    overtaken.unmark(session.store.folder, first)
  }

  session.update_watchers()
  session.replace_dead_watchers()
  session
}

// `missed` is the first rollback that an overtaken editor has missed.
fn Session.ledger_with_edits(self, missed: Size?) -> Ledger {
  var ledger = copy @store.ledger
  ledger.notice_script(@store.uses_script)
  found = @store.settings()
  if missed is some(first) { hand_edits.take_in_stale(edit ledger, found, first, @now) }
  unfinished.take_in_others(edit ledger, found, @store.unfinished_edits(ledger.settings), @now.date)
  ledger
}

// A displaced writer's lines may be from an old copy. What others have saved since isn't, so it's
// taken in before the two are mixed, unless an overtaken editor makes that suspect too.
fn Session.carry_over(edit self, name: Str) {
  if overtaken.first_missed(@store.folder) is none { @record(@ledger_with_edits(none)) }
  @store.carry_over(name)
}

// Goes by the present from here on, in a turn that began `on_arrival`.
pub fn Session.update_time(edit self) { @now = Instant.now() }

pub fn Session.save(edit self, take ledger: Ledger) {
  ledger.set_unfinished(unfinished.survivors(@store.ledger, ledger, @now))
  @record(ledger)
  @update_watchers()
}

fn Session.record(edit self, take ledger: Ledger) {
  // A new trial may cut its author off the moment that it's saved, so its watcher starts first.
  claim before Store.save(_, saved) {
    every id in (old @store.ledger.changes).size..saved.changes.size {
      saved.changes[id].status is not :on_trial(_) or workers.launch(_, :watcher(id)) returned _
    }
  }

  // Nor is a deadline brought forward until there's a watcher that will see it.
  claim before Store.save(_, saved) {
    every id in 0..(old @store.ledger.changes).size {
      if (old @store.ledger).deadline(id)?.time_left(old @now) is some(had)
          and saved.deadline(id) is some(deadline)
          and (deadline.time_left(old @now) else 0s) < had {
        workers.launch(_, :watcher(id)) returned _
      }
    }
  }

  for id in @store.ledger.changes.size..ledger.changes.size {
    if ledger.deadline(id) is none { continue }
    if @store.is_being_edited() or not ledger.unfinished.is_empty() { fail BeingEdited {} }

    workers.launch(@store.folder, :watcher(id))
  }

  // A watcher sleeps until the deadline that it last saw, so an earlier one needs a new watcher.
  for id in 0..@store.ledger.changes.size {
    if ledger.ends_sooner(@store.ledger, id, @now) { workers.launch(@store.folder, :watcher(id)) }
  }

  @arrange_run(ledger)
  if @store.is_being_edited() { overtaken.mark(@store.folder, @store.ledger.rollbacks.size) }
  @store.save(ledger)
}

// This comes before the ledger is saved, so that a hangup can't leave a run due with nobody to make
// it. But a failure here mustn't hold up an undo.
fn Session.arrange_run(edit self, ledger: Ledger) {
  @is_run_unattended = false
  if not ledger.is_run_due() { return }
  {
    if ledger.next_run(@now) is not none or not workers.has_file(@store.folder, :runner) {
      workers.keep_running(@store.folder, :runner)
    }

    workers.keep_running(@store.folder, :watcher(workers.of_folder))
  } catch _ {
    @is_run_unattended = true
    @warnings.push_unique("the configuration may only be applied by a later command")
  }
}

pub fn Session.check_runner(self) {
  if @is_run_unattended { fail workers.NotStarted { worker: :runner } }
}

// A run that's due has its runner by now, unless it's waiting to be tried again.
pub fn Session.is_clear_of_runs(self) -> Bool {
  not @store.ledger.is_run_due()
    or not (@is_run_unattended or workers.is_running(@store.folder, :runner))
}

// Ends the turn, and waits until another is worth taking. Returns true if that's because the ledger
// has been saved again, and false if a run needs a runner.
pub fn Session.wait_for_news(take self) -> Bool {
  @check_runner()
  folder = io.Folder.open_to_edit(".")
  seen = folder.stat(saving.ledger_name)
  retry_at = Clock.monotonic() + (@store.ledger.time_to_retry(@now) else 0s)
  _ = take self
  while tasks.sleep(20ms) is :woke {
    needs_runner = Clock.monotonic() >= retry_at and not workers.is_running(folder, :runner)
    if folder.stat(saving.ledger_name) != seen { return true }
    if needs_runner { break }
  }

  false
}

// A runner lets go during its last turn, so that no turn counts on one that's about to exit.
pub fn Session.retire_runner(edit self, post: workers.Post) {
  post.leave()
  @arrange_run(@store.ledger)
  @update_watchers()
}

// The change has been made by now, so nothing here may pass for its failure.
fn Session.update_watchers(edit self) {
  awaits_edit = @watch_edits() catch _ {
    @warnings.push_unique("an unfinished edit by hand may only be taken in by a later command")
    true
  }

  // Until a run has been arranged, any watcher may be the only one that's left to try again.
  if @is_run_unattended { return }
  is_run_due = @store.ledger.is_run_due()
  {
    if not is_run_due and workers.is_vacant(@store.folder, :runner) {
      workers.remove_file(@store.folder, :runner)
    }

    workers.dismiss_watchers(@store.folder, id => {
      @store.ledger.deadline(id) is not none
        or (id == workers.of_folder and (awaits_edit or is_run_due))
    })
  } catch e {
    @warnings.push("a watcher's lock file is left over: {e}")
  }
}

// Returns whether there's an unfinished edit by hand, and if so sees that it has a watcher.
fn Session.watch_edits(self) -> Bool {
  if not displaced.exists(@store.folder) and overtaken.first_missed(@store.folder) is none {
    return false
  }

  workers.keep_running(@store.folder, :watcher(workers.of_folder))
  true
}

fn Session.replace_dead_watchers(edit self) {
  for id in @store.ledger.pending() {
    if @store.ledger.deadline(id) is none { continue }
    workers.keep_running(@store.folder, :watcher(id)) catch _ {
      @warnings.push("trial {id} may have no watcher, so it may only be undone by a later command")
    }
  }
}
