// What a runner does: it makes one run of the script, between two turns. It's a process of its own,
// so the run holds up nobody's turn, and goes on if the engineer is cut off.
import backoff
import io
import ./ledger { Fault, Ledger, Run }
import ./script
import ./session { Session }
import ./workers { Post }

pub fn run() {
  // What's recorded is how the script's one run ended.
  claim before Ledger.end_run(_, _, recorded, _) { script.run returned recorded }
  claim script.run.calls.size <= 1

  folder = io.Folder.open_to_edit(".")
  post = workers.take_post(folder, :runner)
  script.outlast_last_run(folder)
  (due, contents) = begin(post) else return
  fault = script.run(folder, contents)

  // If this can't be saved, as on a full disk, the run stays due like one that was cut short.
  backoff.retry_any_failure(() => end(post, due, fault), max_attempts: 6)
}

// Returns the run that's due, and the configuration as of that.
fn begin(post: Post) -> (Run, List<u8>)? {
  var session = Session.begin()

  // If whoever launched this was killed before it had its lock, another may have taken its place.
  if not post.is_current(session.store.folder) { return none }
  due = session.store.ledger.next_run(session.now) else {
    session.retire_runner(post)
    return none
  }

  (due, session.store.whole_contents())
}

fn end(post: Post, due: Run, fault: Fault?) {
  var session = Session.begin()
  var ledger = copy session.store.ledger
  ledger.end_run(due, fault, session.now)
  session.save(ledger)
  session.retire_runner(post)
}
