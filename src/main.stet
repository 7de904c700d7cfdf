// trial COMMAND, run in the folder that has the shared configuration. README.md describes it.
import cli
import io
import system
import ./commands { Answer, Refusal, Trial }
import ./ledger { Id, Ledger }
import ./report
import ./session { Session }
import ./store

// Makes trial changes to the file `config` in this folder. Each is undone unless it's confirmed in
// time, along with any later changes that rely on it.
type Command =
  | start(edits: Edits, Start)  // start a trial. Each edit is "NAME = VALUE" or "no NAME"
  | confirm(change: Number)     // keep a trial. Exits with 0 if permanent, 3 if held, 4 if too late
  | undo(change: Number)        // undo a trial now, with all that relies on it
  | status                      // show what's pending, and the latest rollback
  | log                         // show every change and rollback

data Start {
  length: Length = 10m,  // how long you have to confirm it
  needs: List<Number>,   // rely on this change too
  ignore: List<Text>,    // it's a coincidence that another trial has this word
  dry_run: Bool,         // only show what it would change and rely on
}

Command is cli.Cli

Start is cli.Cli {
  length as "--for DURATION", needs as "--needs CHANGE", ignore as "--ignore WORD"
}

type Edits = List<Text> where it.size > 0
type Number = Id where it >= 1
type Length = Duration where it >= 1ms

fn trial_of(edits: Edits, options: Start) -> Trial {
  Trial {
    author: "{Env.get("SUDO_USER") else Env.get("USER") else "unknown"}",
    requests: edits,
    length: options.length.round_down(1ms),
    needs: options.needs.map(number => Id(number)),
    ignored: options.ignore,
  }
}

fn carry_out(command: Command, edit session: Session) -> Answer {
  var ledger = copy session.store.ledger
  var answer = match command {
    :start(edits, options) => commands.start(edit ledger, trial_of(edits, options), session.now)
    :confirm(id) => commands.confirm(edit ledger, id, session.now)
    :undo(id) => commands.undo(edit ledger, id, session.now)
    :status => commands.status(ledger, session.now)
    :log => commands.log(ledger, session.now)
  }

  if command is :start(_, options) and options.dry_run {
    answer.lines[0] = "Nothing has started. The trial would be:"
  } else {
    session.save(ledger)
  }

  answer
}

// The rollbacks that this run made, and the one that its answer is about.
fn rollback_reports(session: Session, about: Size?) -> List<Text> {
  ledger = session.store.ledger
  var lines = List<Text>()
  for at, rollback in ledger.rollbacks {
    if at >= session.earlier_rollbacks or at == about {
      lines.append([""] + report.rollback(ledger, rollback, session.now))
    }
  }

  lines
}

// Output is only collected here. If it were printed under the lock, one engineer's frozen terminal
// would keep everyone's trials from being undone.
fn run(command: Command, edit output: List<Text>) -> u8 {
  var session = Session.begin()
  answer = carry_out(command, edit session) catch e {
    output = rollback_reports(session, none)
    fail e
  }

  output = answer.lines + rollback_reports(session, answer.about_rollback)
  answer.outcome.exit_code
}

fn explain(failure: store.Failure) -> Text {
  match failure {
    :no_config => "there's no file called {store.config_name} in this folder"
    :damaged(reason) => "the ledger can't be read, so nothing has been touched: {reason}"
    :edited_meanwhile => "someone edited {store.config_name} at the same moment, so try again"
    :uncertain(reason) => "this may or may not have been saved, so check `trial log`: {reason}"
  }
}

fn complain(message: Str) -> u8 { io.report(1, "trial: {system.unquoted_line(message)}") }

fn main() -> u8 {
  command = cli.read<Command>("trial") catch e { return cli.report(e) }
  var output = List<Text>()
  exit_code = run(command, edit output) catch e {
    complain(match e {
      Refusal(refusal) => refusal.message
      store.Failure(failure) => explain(failure)
      io.Error(error) => "{error}"
    })
  }

  io.write_stdout(output.map(line => "{line}\n").join("")) catch e {
    return complain("the answer was lost, so check `trial log`: {e}")
  }

  exit_code
}
