// Short ways to write ledgers in tests.
import ./config
import ./deadline { Deadline, Instant }
import ./ledger { Id, Ledger, Proposal }

pub fn at(time: Duration) -> Instant {
  Instant { date: Moment.epoch() + time, boot: "boot", uptime: time }
}

pub fn ledger_of(lines: [Str]) -> Ledger {
  Ledger.new(config.parse(lines.join("\n")), Moment.epoch())
}

// A trial that starts at time zero.
pub fn trial(requests: [Str], length: Duration = 5m, needs: [Id] = []) -> Proposal {
  var proposal = Proposal {
    author: "ann",
    made_at: Moment.epoch(),
    values: Map(),
    deadline: Deadline { start: at(0s), length },
  }

  for text in requests {
    request = config.parse_request(text) else panic("the test has a mistake in {text}")
    proposal.values[request.name] = request.value
  }

  for need in needs { proposal.needs[need] = :declared }
  proposal
}

// A letter for each change from the first on: on Trial, Held, Permanent or Undone.
pub fn statuses(ledger: Ledger) -> Text {
  ledger.changes[1..]
    .map(change => match change.status {
      :on_trial(_) => "T"
      :held => "H"
      :permanent => "P"
      :undone(_) => "U"
    })
    .join("")
}
