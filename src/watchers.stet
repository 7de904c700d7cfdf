// Each trial has a watcher, which is another process of this program. It holds a lock on a file of
// its own, and the kernel releases that however it dies. So the lock says whether it's running,
// where a process id could since have been given to something else.
import exec
import io
import tasks
import ./config
import ./ledger { Id }

const lock_prefix = ".trial-watcher-"
const startup_limit = 10s

// The runner, which makes a run of the script, is kept in the same way. Its file stays for as long
// as a run is due.
const runner_lock = ".trial-runner"

// Change 0 is never on trial, so its number is free for the watcher of unfinished edits by hand and
// of runs that are due.
pub const of_folder: Id = 0

pub type NotStarted = watcher(Id) | runner

fn lock_name(id: Id) -> Text { "{lock_prefix}{id}" }

pub fn has_lock_file(folder: io.Folder, id: Id) -> Bool { folder.exists(lock_name(id)) }

// A watcher or a runner keeps this for as long as it runs.
pub type Post { name: Text, file: io.File }

pub fn take_lock(folder: io.Folder, id: Id) -> Post { hold(folder, lock_name(id)) }

pub fn take_runner_lock(folder: io.Folder) -> Post { hold(folder, runner_lock) }

fn hold(folder: io.Folder, name: Str) -> Post {
  file = folder.open_to_write(name, create: false, durable: false)
  file.lock(wait: 1s)  // `is_held` holds it for a moment.
  Post { name, file }
}

// Whether its file hasn't been removed or replaced.
pub fn Post.is_current(self, folder: io.Folder) -> Bool {
  folder.stat(@name) is some(found) and found.is_same_file(@file.stat())
}

// Whether another process has taken its place.
pub fn Post.is_relieved(self, folder: io.Folder) -> Bool {
  not @is_current(folder) and is_held(folder, @name)
}

pub fn Post.leave(self) { @file.unlock() }

fn is_held(folder: io.Folder, name: Str) -> Bool {
  file = folder.open(name) catch io.Error { reason: :missing, .. } { return false }
  file.lock(wait: 0s, shared: true) catch io.Error { reason: :busy, .. } { return true }
  false
}

// Returns once the watcher has its lock. The caller has the turn at the folder.
pub fn launch(folder: io.Folder, id: Id) {
  if not starts(folder, lock_name(id), "/proc/self/exe watch {id}") { fail NotStarted.watcher(id) }
}

// Returns whether the command has started, and taken the lock on the file `name`.
fn starts(folder: io.Folder, name: Str, command: exec.Command) -> Bool {
  // The file gets the configuration's permissions, so that colleagues can test its lock.
  folder.remove(name, durable: false)
  folder.stage(config.file_name, [], at: name, durable: false)

  // In a session of its own, and with none of the engineer's streams, it outlives their connection.
  options = exec.Start { group: :new_session, argv0: "trial" }
  :started(_) = exec.start_detached(command, options) else return false

  give_up = Clock.monotonic() + startup_limit
  while not is_held(folder, name) {
    if Clock.monotonic() > give_up or tasks.sleep(2ms) is not :woke { return false }
  }

  true
}

pub fn keep_running(folder: io.Folder, id: Id) {
  if not is_held(folder, lock_name(id)) { launch(folder, id) }
}

pub fn has_runner_file(folder: io.Folder) -> Bool { folder.exists(runner_lock) }

pub fn has_runner(folder: io.Folder) -> Bool { is_held(folder, runner_lock) }

// Whether a run is due, but its runner has ended or died.
pub fn lacks_runner(folder: io.Folder) -> Bool {
  has_runner_file(folder) and not has_runner(folder)
}

pub fn keep_runner(folder: io.Folder) {
  if not has_runner(folder) and not starts(folder, runner_lock, "/proc/self/exe run") {
    fail NotStarted.runner
  }
}

pub fn dismiss_runner(folder: io.Folder) {
  if lacks_runner(folder) { folder.remove(runner_lock, durable: false) }
}

// Removes the lock file of each watcher that isn't needed, which tells it to look again.
pub fn dismiss_idle(folder: io.Folder, is_needed: fn(Int) -> Bool) {
  for name in folder.list_names() {
    id = (name.strip_prefix(lock_prefix) else continue).to_int() else continue
    if not is_needed(id) { folder.remove(name, durable: false) }
  }
}
