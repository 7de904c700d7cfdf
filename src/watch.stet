// What a watcher does: it waits for its trial's deadline, and then takes a turn like any command.
import io
import tasks
import ./deadline { Deadline, Instant }
import ./displaced
import ./ledger { Id }
import ./overtaken
import ./session { Session }
import ./workers

// A sleep doesn't count the time that the machine is suspended, so none is longer than this.
const check_every = 1s

pub fn run(id: Id) {
  folder = io.Folder.open_to_edit(".")
  post = workers.take_post(folder, :watcher(id))
  if id == workers.of_folder { watch_folder(folder, post) } else { watch_trial(folder, post, id) }
}

// Takes in an edit by hand that a turn couldn't wait for, as soon as it's finished. A turn also
// launches the runner, so one is taken when that has died, or a failed run is to be tried again.
fn watch_folder(folder: io.Folder, post: workers.Post) {
  var retry: Deadline? = none
  while tasks.sleep(min(time_to(retry) else check_every, check_every)) is :woke
      and (post.is_current(folder) catch _ { true }) {
    {
      if overtaken.first_missed(folder) is not none
          or not displaced.closed(folder).is_empty()
          or (time_to(retry) is none and workers.is_vacant(folder, :runner)) {
        retry = Session.begin().store.ledger.setback()?.retry
      }
    } catch _ {}  // It's tried again in a moment.
  }
}

fn time_to(retry: Deadline?) -> Duration? { time_left(try retry) }

// Returns once the change is no longer on trial or has another watcher, or the folder has been
// removed.
fn watch_trial(folder: io.Folder, post: workers.Post, id: Id) {
  while not tasks.is_canceled() and not is_relieved(folder, post) {
    found = take_turn(id) catch _ {
      // The disk may be full, or an editor may have moved the file aside. Nobody is listening
      // here, and an engineer's next command will meet the same failure and report it.
      if not is_wanted(folder, id) { return }
      _ = tasks.sleep(check_every)
      continue
    }

    wait_for(found else return, folder, post, id)
  }
}

fn take_turn(id: Id) -> Deadline? {
  session = Session.begin()
  deadline = session.store.ledger.deadline(id)
  if deadline is none { session.supervisor.check_runner() }
  deadline
}

// Waits for the deadline, or for a sign that the trial has been settled or has another watcher.
fn wait_for(deadline: Deadline, folder: io.Folder, post: workers.Post, id: Id) {
  while time_left(deadline) is some(left) {
    if tasks.sleep(min(left, check_every)) is not :woke or not is_wanted(folder, id) { return }
    if is_relieved(folder, post) { return }
  }
}

// A watcher doesn't give up because of a failure. If it can't read the clock, it tries again soon.
fn time_left(deadline: Deadline) -> Duration? {
  deadline.time_left(Instant.now() catch _ { return check_every })
}

fn is_wanted(folder: io.Folder, id: Id) -> Bool {
  workers.has_file(folder, :watcher(id)) catch _ { true }
}

fn is_relieved(folder: io.Folder, post: workers.Post) -> Bool {
  post.is_relieved(folder) catch _ { false }
}
