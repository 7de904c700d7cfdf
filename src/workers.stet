// A *worker* is another process of this program, which outlives the command that launched it. It
// holds a lock on a file of its own, and the kernel releases that however it dies. So the lock says
// whether it's running, where a process id could since have been given to something else. The file
// stays for as long as there's work for it.
import exec
import io
import tasks
import ./config
import ./ledger { Id }

pub type Worker =
  | watcher(Id)  // Takes a turn at that trial's deadline. See watch.stet.
  | runner       // Makes one run of the script. See runner.stet.

// Change 0 is never on trial, so its number is free for the watcher of unfinished edits by hand and
// of runs that are due.
pub const of_folder: Id = 0

pub data NotStarted { worker: Worker }

const watcher_prefix = ".trial-watcher-"
const startup_limit = 10s

fn Worker.file_name(self) -> Text {
  match self {
    :watcher(id) => "{watcher_prefix}{id}"
    :runner => ".trial-runner"
  }
}

fn Worker.command(self) -> exec.Command {
  match self {
    :watcher(id) => "/proc/self/exe watch {id}"
    :runner => "/proc/self/exe run"
  }
}

pub fn has_file(folder: io.Folder, worker: Worker) -> Bool { folder.exists(worker.file_name()) }

pub fn is_running(folder: io.Folder, worker: Worker) -> Bool {
  file = folder.open(worker.file_name()) catch io.Error { reason: :missing, .. } { return false }
  file.lock(wait: 0s, shared: true) catch io.Error { reason: :busy, .. } { return true }
  false
}

// Whether it has ended or died, and left its file behind.
pub fn is_vacant(folder: io.Folder, worker: Worker) -> Bool {
  has_file(folder, worker) and not is_running(folder, worker)
}

// Returns once the worker has its lock. The caller has the turn at the folder.
pub fn launch(folder: io.Folder, worker: Worker) {
  // The file gets the configuration's permissions, so that colleagues can test its lock.
  remove_file(folder, worker)
  folder.stage(config.file_name, [], at: worker.file_name(), durable: false)

  // In a session of its own, and with none of the engineer's streams, it outlives their connection.
  options = exec.Start { group: :new_session, argv0: "trial" }
  :started(_) = exec.start_detached(worker.command(), options) else fail NotStarted { worker }

  give_up = Clock.monotonic() + startup_limit
  while not is_running(folder, worker) {
    if Clock.monotonic() > give_up or tasks.sleep(2ms) is not :woke { fail NotStarted { worker } }
  }
}

pub fn keep_running(folder: io.Folder, worker: Worker) {
  if not is_running(folder, worker) { launch(folder, worker) }
}

pub fn remove_file(folder: io.Folder, worker: Worker) {
  folder.remove(worker.file_name(), durable: false)
}

// Removes the file of each watcher that isn't needed, which tells it to look again.
pub fn dismiss_watchers(folder: io.Folder, is_needed: fn(Int) -> Bool) {
  for name in folder.list_names() {
    id = (name.strip_prefix(watcher_prefix) else continue).to_int() else continue
    if not is_needed(id) { folder.remove(name, durable: false) }
  }
}

// A worker's own hold on its lock, which it keeps for as long as it runs.
pub type Post { worker: Worker, file: io.File }

pub fn take_post(folder: io.Folder, worker: Worker) -> Post {
  file = folder.open_to_write(worker.file_name(), create: false, durable: false)
  file.lock(wait: 1s)  // `is_running` holds it for a moment.
  Post { worker, file }
}

// Whether its file hasn't been removed or replaced.
pub fn Post.is_current(self, folder: io.Folder) -> Bool {
  folder.stat(@worker.file_name()) is some(found) and found.is_same_file(@file.stat())
}

// Whether another process has taken its place.
pub fn Post.is_relieved(self, folder: io.Folder) -> Bool {
  not @is_current(folder) and is_running(folder, @worker)
}

pub fn Post.leave(self) { @file.unlock() }
