// Sees, during one turn, that just these workers are running:
// - a watcher for each trial;
// - the runner, when a run should begin; and
// - the folder's watcher, while a run is due or an edit by hand is unfinished.
//
// What a ledger needs is launched before it's saved, since the engineer may be cut off right after.
// What it no longer needs is only dismissed once it has been.
import io
import ./deadline { Instant }
import ./displaced
import ./ledger { Ledger }
import ./overtaken
import ./workers { NotStarted, Post, of_folder }

pub type Supervisor {
  pub readonly warnings: List<Text> = [],  // What went wrong without stopping the turn.
  is_run_unattended: Bool = false,  // A run is due, but its runner or its watcher didn't start.
}

pub fn Supervisor.new() -> Supervisor { Supervisor {} }

// Launches what `ledger` needs, which is about to replace `was`. If a trial's watcher doesn't
// start, this fails, and the ledger mustn't be saved.
pub fn Supervisor.before_save(
  edit self,
  folder: io.Folder,
  was: Ledger,
  ledger: Ledger,
  now: Instant,
) {
  for id in was.changes.size..ledger.changes.size {
    if ledger.deadline(id) is not none { workers.launch(folder, :watcher(id)) }
  }

  // A watcher sleeps until the deadline that it last saw, so an earlier one needs a new watcher.
  for id in 0..was.changes.size {
    if ledger.ends_sooner(was, id, now) { workers.launch(folder, :watcher(id)) }
  }

  @arrange_run(folder, ledger, now)
}

// A failure here is only a warning, since it mustn't hold up an undo.
fn Supervisor.arrange_run(edit self, folder: io.Folder, ledger: Ledger, now: Instant) {
  @is_run_unattended = false
  if not ledger.is_run_due() { return }
  {
    if ledger.next_run(now) is not none or not workers.has_file(folder, :runner) {
      workers.keep_running(folder, :runner)
    }

    workers.keep_running(folder, :watcher(of_folder))
  } catch _ {
    @is_run_unattended = true
    @warnings.push_unique("the configuration may only be applied by a later command")
  }
}

// Sees to any unfinished edit, and dismisses the workers that `ledger` doesn't need. The change has
// been made by now, so nothing here may pass for its failure.
pub fn Supervisor.after_save(edit self, folder: io.Folder, ledger: Ledger) {
  awaits_edit = watch_edits(folder) catch _ {
    @warnings.push_unique("an unfinished edit by hand may only be taken in by a later command")
    true
  }

  // Until a run has been arranged, any watcher may be the only one that's left to try again.
  if @is_run_unattended { return }
  dismiss_idle(folder, ledger, awaits_edit) catch e {
    @warnings.push("a watcher's lock file is left over: {e}")
  }
}

// Returns whether there's an unfinished edit by hand, and if so sees that it has a watcher.
fn watch_edits(folder: io.Folder) -> Bool {
  if not displaced.exists(folder) and overtaken.first_missed(folder) is none { return false }
  workers.keep_running(folder, :watcher(of_folder))
  true
}

fn dismiss_idle(folder: io.Folder, ledger: Ledger, awaits_edit: Bool) {
  is_run_due = ledger.is_run_due()
  if not is_run_due and workers.is_vacant(folder, :runner) { workers.remove_file(folder, :runner) }
  workers.dismiss_watchers(folder, id => {
    ledger.deadline(id) is not none or (id == of_folder and (awaits_edit or is_run_due))
  })
}

pub fn Supervisor.replace_dead_watchers(edit self, folder: io.Folder, ledger: Ledger) {
  for id in ledger.pending() {
    if ledger.deadline(id) is none { continue }
    workers.keep_running(folder, :watcher(id)) catch _ {
      @warnings.push("trial {id} may have no watcher, so it may only be undone by a later command")
    }
  }
}

// A runner lets go during its last turn, so that no turn counts on one that's about to exit.
pub fn Supervisor.retire_runner(
  edit self,
  post: Post,
  folder: io.Folder,
  ledger: Ledger,
  now: Instant,
) {
  post.leave()
  @arrange_run(folder, ledger, now)
  @after_save(folder, ledger)
}

// Fails if a run is due, and this turn couldn't arrange it.
pub fn Supervisor.check_runner(self) {
  if @is_run_unattended { fail NotStarted { worker: :runner } }
}

// A run that's due has its runner by now, unless it's waiting to be tried again.
pub fn Supervisor.is_clear_of_runs(self, folder: io.Folder, ledger: Ledger) -> Bool {
  not ledger.is_run_due() or not (@is_run_unattended or workers.is_running(folder, :runner))
}
