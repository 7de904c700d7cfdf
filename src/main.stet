// trial COMMAND, run in the folder that has the shared configuration. README.md describes it.
import backoff
import cli
import io
import sockets
import system
import ./commands { Answer, Refusal, Trial }
import ./config
import ./deadline { Deadline, Instant }
import ./ledger { Id, Ledger }
import ./report
import ./runner
import ./saving
import ./session { BeingEdited, Session }
import ./verdict { Awaited }
import ./watch
import ./workers { NotStarted }

// Makes trial changes to the file `config` in this folder. Each is undone unless it's confirmed in
// time, along with any later changes that rely on it.
type Command =
  | start(edits: Edits, Start)  // start a trial. Each edit is "NAME = VALUE" or "no NAME"
  | confirm(change: Number)  // keep a trial. Exits with 0 if permanent, 3 if held, 4 if too late
  | extend(change: Number, duration: Length)  // give a trial that long from now, such as 20m
  | undo(change: Number)  // undo a trial now, with all that relies on it
  | status  // show what's pending, and the latest rollback
  | log  // show every change and rollback
  | watch(change: Id)  // be a trial's watcher. The other commands run this for you
  | run  // make a run of the script. The other commands do this for you too

data Start {
  length: Length = 10m,  // how long you have to confirm it
  needs: List<Id>,       // rely on this change too
  ignore: List<Text>,    // it's a coincidence that another trial has this word
  dry_run: Bool,         // only show what it would change and rely on
}

Command is cli.Cli

Start is cli.Cli {
  length as "--for DURATION", needs as "--needs CHANGE", ignore as "--ignore WORD"
}

type Edits = List<Text> where it.size > 0
type Number = Id where it >= 1
type Length = Duration where it >= 1ms

fn trial_of(edits: Edits, options: Start) -> Trial {
  Trial {
    author: "{Env.get("SUDO_USER") else Env.get("USER") else "unknown"}",
    requests: edits,
    length: options.length.round_down(1ms),
    needs: options.needs,
    ignored: options.ignore,
  }
}

type Output {
  lines: List<Text> = [],        // The answer. The rest is for standard error.
  warnings: List<Text> = [],     // From every turn. Each is kept to one line, as an error is.
  run_reports: List<Text> = [],  // From the answer. Each keeps its lines, which a script printed.
}

// Prints what has been collected, and returns false if it's lost.
fn Output.flush(edit self) -> Bool {
  Output { lines, warnings, run_reports } = replace(edit self, Output {})
  for warning in warnings { _ = complain(warning) }
  for run_report in run_reports { io.print_error("trial: {run_report}") }
  io.write_stdout(lines.map(line => "{line}\n").join("")) catch e {
    _ = complain("the answer was lost, so check `trial log`: {e}")
    return false
  }

  true
}

fn Output.add_turn(edit self, session: Session, about: Size? = none) {
  @lines.append(rollback_reports(session, about))
  for warning in session.supervisor.warnings { @warnings.push_unique(warning) }
}

// Uses a turn at the folder, and saves what the command does to the ledger before it's reported.
//
// Output is only collected here. If it were printed under the lock, one engineer's frozen terminal
// would keep everyone's trials from being undone.
fn in_session(
  edit output: Output,
  take session: Session,
  command: fn(edit Ledger, Instant) -> Answer fails Refusal,
) -> Answer {
  earlier = copy output.lines
  output.add_turn(session)  // This much is reported even if the command fails.

  var ledger = copy session.store.ledger
  answer = command(edit ledger, session.now)
  session.save(ledger)
  output.lines = answer.lines + earlier
  output.run_reports = answer.run_reports
  output.add_turn(session, answer.about_rollback)
  answer
}

// One runner after another has ended with nothing saved, so waiting might never end.
type RunnersLost {}

const max_lost_runners = 3

// Gives up the turn, and takes another whenever there's news, until it has one that's ready.
fn wait_until(
  edit output: Output,
  take session: Session,
  is_ready: fn(Session) -> Bool fails io.Error,
) -> Session {
  var lost_runners = 0
  while not is_ready(session) {
    output.add_turn(session)
    if lost_runners > max_lost_runners { fail RunnersLost {} }
    lost_runners = if session.wait_for_news() { 0 } else { lost_runners + 1 }
    session = later_turn()
  }

  session
}

// A command that's waiting doesn't give up just because someone saves the file during its turn.
fn later_turn() -> Session {
  backoff.retry_any_failure(() => Session.begin(), max_attempts: 6)
}

fn start(edit output: Output, trial: Trial, is_dry_run: Bool) -> Answer {
  if is_dry_run {
    return in_session(
      edit output,
      Session.begin(),
      (edit ledger, now) => commands.preview(ledger, trial, now),
    )
  }

  // The trial gets a run to itself, so that it isn't lost for a colleague's bad one.
  session = wait_until(edit output, Session.begin(), turn => turn.is_clear_of_runs())
  in_session(edit output, session, (edit ledger, now) => commands.start(edit ledger, trial, now))
}

// Waiting for an editor neither makes an extension late, nor comes out of the new time.
fn extend(edit output: Output, id: Id, length: Length) -> Answer {
  var session = Session.begin(:on_arrival)
  arrival = copy session.now
  session.update_time()
  in_session(edit output, session, (edit ledger, now) => {
    deadline = Deadline { start: now, length: length.round_down(1ms) }
    commands.extend(edit ledger, id, deadline, arrival)
  })
}

fn await_run(edit output: Output, awaited: Awaited) -> Answer {
  session = wait_until(
    edit output,
    later_turn(),
    turn => verdict.of(awaited, turn.store.ledger, turn.now) is not none,
  )
  in_session(edit output, session, (edit ledger, now) => {
    verdict.of(awaited, ledger, now) else panic("that's what was waited for")
  })
}

// The rollbacks that this run made, and the one that its answer is about.
fn rollback_reports(session: Session, about: Size?) -> List<Text> {
  ledger = session.store.ledger
  var lines = List<Text>()
  for at, rollback in ledger.rollbacks {
    if at >= session.earlier_rollbacks or at == about {
      lines.append([""] + report.rollback(ledger, rollback, session.now))
    }
  }

  lines
}

fn run(command: Command, edit output: Output) -> u8 {
  answer = match command {
    :start(edits, options) => start(edit output, trial_of(edits, options), options.dry_run)
    :confirm(id) => in_session(
      edit output,
      Session.begin(:on_arrival),
      (edit ledger, now) => commands.confirm(edit ledger, id, now),
    )
    :extend(id, length) => extend(edit output, id, length)
    :undo(id) => in_session(
      edit output,
      Session.begin(),
      (edit ledger, now) => commands.undo(edit ledger, id, now),
    )
    :status =>
      in_session(edit output, Session.begin(), (edit ledger, now) => commands.status(ledger, now))
    :log =>
      in_session(edit output, Session.begin(), (edit ledger, now) => commands.log(ledger, now))
    :watch(id) => {
      watch.run(id)
      return 0
    }
    :run => {
      runner.run()
      return 0
    }
  }

  awaited = answer.awaited else return answer.outcome.exit_code
  if not output.flush() { return 1 }
  await_run(edit output, awaited).outcome.exit_code
}

fn explain(failure: saving.Failure) -> Text {
  match failure {
    :damaged(reason) => "the ledger can't be read, so nothing has been touched: {reason}"
    :edited_meanwhile => "someone edited {config.file_name} at the same moment, so try again"
    :uncertain(reason) => "this may or may not have been saved, so check `trial log`: {reason}"
  }
}

fn complain(message: Str) -> u8 { io.report(1, "trial: {system.unquoted_line(message)}") }

fn main() -> u8 {
  command = cli.read<Command>("trial") catch e { return cli.report(e) }
  var output = Output {}

  // Ctrl-Z is ignored, since a command that was suspended with the lock would hold up every expiry.
  exit_code = sockets.receive_signals([:tstp], _ => run(command, edit output)) catch e {
    complain(match e {
      Refusal(refusal) => refusal.message
      config.NotFound(_) => "there's no file called {config.file_name} in this folder"
      BeingEdited(_) => "someone is still editing {config.file_name}, so no trial can start"
      saving.Failure(failure) => explain(failure)
      NotStarted { worker: :watcher(_) } if command is :extend(_, _) =>
        "a new watcher didn't start, so the trial has the deadline that it had"
      NotStarted { worker: :watcher(_) } => "its watcher didn't start, so neither has the trial"
      NotStarted { worker: :runner } =>
        "the run of the script didn't start, so check `trial status`"
      RunnersLost(_) =>
        "runs of the script keep being cut short, as on a full disk, so check `trial status`"
      io.Error(error) => "{error}"
    })
  }

  if output.flush() { exit_code } else { 1 }
}
