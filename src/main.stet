// trial COMMAND, run in the folder that has the shared configuration. README.md describes it.
import cli
import io
import sockets
import system
import ./commands { Answer, Refusal, Trial }
import ./deadline { Instant }
import ./ledger { Id, Ledger }
import ./report
import ./runner
import ./session { Session, Timing }
import ./store
import ./watch
import ./watchers { NotStarted }

// Makes trial changes to the file `config` in this folder. Each is undone unless it's confirmed in
// time, along with any later changes that rely on it.
type Command =
  | start(edits: Edits, Start)  // start a trial. Each edit is "NAME = VALUE" or "no NAME"
  | confirm(change: Number)     // keep a trial. Exits with 0 if permanent, 3 if held, 4 if too late
  | undo(change: Number)        // undo a trial now, with all that relies on it
  | status                      // show what's pending, and the latest rollback
  | log                         // show every change and rollback
  | watch(change: Id)           // be a trial's watcher. The other commands run this for you
  | run                         // make a run of the script. The other commands do this for you too

data Start {
  length: Length = 10m,  // how long you have to confirm it
  needs: List<Id>,       // rely on this change too
  ignore: List<Text>,    // it's a coincidence that another trial has this word
  dry_run: Bool,         // only show what it would change and rely on
}

Command is cli.Cli

Start is cli.Cli {
  length as "--for DURATION", needs as "--needs CHANGE", ignore as "--ignore WORD"
}

type Edits = List<Text> where it.size > 0
type Number = Id where it >= 1
type Length = Duration where it >= 1ms

fn trial_of(edits: Edits, options: Start) -> Trial {
  Trial {
    author: "{Env.get("SUDO_USER") else Env.get("USER") else "unknown"}",
    requests: edits,
    length: options.length.round_down(1ms),
    needs: options.needs,
    ignored: options.ignore,
  }
}

fn start(edit ledger: Ledger, edits: Edits, options: Start, now: Instant) -> Answer {
  trial = trial_of(edits, options)
  if options.dry_run {
    commands.preview(ledger, trial, now)
  } else {
    commands.start(edit ledger, trial, now)
  }
}

type Output { lines: List<Text> = [], warnings: List<Text> = [], complaints: List<Text> = [] }

// Takes a turn at the folder, and saves what the command does to the ledger before it's reported.
//
// Output is only collected here. If it were printed under the lock, one engineer's frozen terminal
// would keep everyone's trials from being undone.
fn in_session(
  edit output: Output,
  timing: Timing = :when_ready,
  command: fn(edit Ledger, Instant) -> Answer fails Refusal,
) -> u8 {
  var session = Session.begin(timing)

  // This much is reported even if the command fails.
  output = Output { lines: rollback_reports(session, none), warnings: session.warnings }

  var ledger = copy session.store.ledger
  answer = command(edit ledger, session.now)
  session.save(ledger)
  output = Output {
    lines: answer.lines + rollback_reports(session, answer.about_rollback),
    warnings: session.warnings,
    complaints: answer.complaints,
  }

  answer.outcome.exit_code
}

// The rollbacks that this run made, and the one that its answer is about.
fn rollback_reports(session: Session, about: Size?) -> List<Text> {
  ledger = session.store.ledger
  var lines = List<Text>()
  for at, rollback in ledger.rollbacks {
    if at >= session.earlier_rollbacks or at == about {
      lines.append([""] + report.rollback(ledger, rollback, session.now))
    }
  }

  lines
}

fn run(command: Command, edit output: Output) -> u8 {
  match command {
    :start(edits, options) =>
      in_session(edit output, (edit ledger, now) => start(edit ledger, edits, options, now))
    :confirm(id) => in_session(
      edit output,
      :on_arrival,
      (edit ledger, now) => commands.confirm(edit ledger, id, now),
    )
    :undo(id) => in_session(edit output, (edit ledger, now) => commands.undo(edit ledger, id, now))
    :status => in_session(edit output, (edit ledger, now) => commands.status(ledger, now))
    :log => in_session(edit output, (edit ledger, now) => commands.log(ledger, now))
    :watch(id) => {
      watch.run(id)
      0
    }
    :run => {
      runner.run()
      0
    }
  }
}

fn explain(failure: store.Failure) -> Text {
  match failure {
    :no_config => "there's no file called {store.config_name} in this folder"
    :damaged(reason) => "the ledger can't be read, so nothing has been touched: {reason}"
    :edited_meanwhile => "someone edited {store.config_name} at the same moment, so try again"
    :being_edited => "someone is still editing {store.config_name}, so no trial can start"
    :uncertain(reason) => "this may or may not have been saved, so check `trial log`: {reason}"
  }
}

fn complain(message: Str) -> u8 { io.report(1, "trial: {system.unquoted_line(message)}") }

fn main() -> u8 {
  command = cli.read<Command>("trial") catch e { return cli.report(e) }
  var output = Output {}

  // Ctrl-Z is ignored, since a command that was suspended with the lock would hold up every expiry.
  exit_code = sockets.receive_signals([:tstp], _ => run(command, edit output)) catch e {
    complain(match e {
      Refusal(refusal) => refusal.message
      store.Failure(failure) => explain(failure)
      NotStarted(:watcher(_)) => "its watcher didn't start, so neither has the trial"
      NotStarted(:runner) => "the run of the script didn't start, so check `trial status`"
      io.Error(error) => "{error}"
    })
  }

  for warning in output.warnings { _ = complain(warning) }
  for complaint in output.complaints { io.print_error("trial: {complaint}") }
  io.write_stdout(output.lines.map(line => "{line}\n").join("")) catch e {
    return complain("the answer was lost, so check `trial log`: {e}")
  }

  exit_code
}
