// Each trial has a watcher, which is another process of this program. It holds a lock on a file of
// its own, and the kernel releases that however it dies. So the lock says whether it's running,
// where a process id could since have been given to something else.
import exec
import io
import tasks
import ./ledger { Id }
import ./store { config_name }

const lock_prefix = ".trial-watcher-"
const startup_limit = 10s

// Change 0 is never on trial, so its number is free for the watcher of unfinished edits by hand.
pub const of_edits: Id = 0

pub data NotStarted { id: Id }

fn lock_name(id: Id) -> Text { "{lock_prefix}{id}" }

pub fn has_lock_file(folder: io.Folder, id: Id) -> Bool { folder.exists(lock_name(id)) }

// For the watcher itself, which keeps the file open for as long as it runs.
pub fn take_lock(folder: io.Folder, id: Id) -> io.File {
  file = folder.open_to_write(lock_name(id), create: false, durable: false)
  file.lock(wait: 1s)  // `is_running` holds it for a moment.
  file
}

fn is_running(folder: io.Folder, id: Id) -> Bool {
  file = folder.open(lock_name(id)) catch io.Error { reason: :missing, .. } { return false }
  file.lock(wait: 0s, shared: true) catch io.Error { reason: :busy, .. } { return true }
  false
}

// Returns once the watcher has its lock. The caller has the turn at the folder.
pub fn launch(folder: io.Folder, id: Id) {
  // The file gets the configuration's permissions, so that colleagues can test its lock.
  folder.remove(lock_name(id), durable: false)
  folder.stage(config_name, [], at: lock_name(id), durable: false)

  // In a session of its own, and with none of the engineer's streams, it outlives their connection.
  options = exec.Start { group: :new_session, argv0: "trial" }
  :started(_) = exec.start_detached("/proc/self/exe watch {id}", options)
    else fail NotStarted { id }

  give_up = Clock.monotonic() + startup_limit
  while not is_running(folder, id) {
    if Clock.monotonic() > give_up or tasks.sleep(2ms) is not :woke { fail NotStarted { id } }
  }
}

pub fn keep_running(folder: io.Folder, id: Id) {
  if not is_running(folder, id) { launch(folder, id) }
}

// Removes the lock file of each watcher that isn't needed, which tells it to look again.
pub fn dismiss_idle(folder: io.Folder, is_needed: fn(Int) -> Bool) {
  for name in folder.list_names() {
    id = (name.strip_prefix(lock_prefix) else continue).to_int() else continue
    if not is_needed(id) { folder.remove(name, durable: false) }
  }
}
