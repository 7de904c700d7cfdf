// Puts the ledger into words.
import printf
import ./deadline { Instant }
import ./ledger { Fault, Id, Ledger, Reason, Rollback, Setback, Status }

// A change's status, its edits in the style of a diff, and what it relies on.
pub fn change(ledger: Ledger, id: Id, now: Instant) -> List<Text> {
  made = ledger.changes[id]
  var lines: List<Text> = [
    "change {id} by {made.author} at {date(made.made_at)}: {status(made.status, now)}",
  ]

  for name, setting in made.edits {
    if setting.before is some(value) { lines.push("  - {name} = {value}") }
    if setting.after is some(value) { lines.push("  + {name} = {value}") }
  }

  for need in made.needs.keys().sorted() {
    lines.push("  relies on {need}: {reason(made.needs[need], need)}")
  }

  lines.map(line => printable(line))
}

// Other people wrote the names and values in a line.
fn printable(line: Str) -> Text { printf.replace_control_chars(line.replace("\t", " ")) }

// What has become of a setting that's no longer as an earlier change left it.
pub fn overwritten(ledger: Ledger, name: Str) -> Text {
  id = ledger.changes.find_last_where(later => later.alters(name))
    else panic("only a change alters a setting, and an undo puts it back")
  printable(
    if ledger.settings.get(name) is some(value) {
      "But change {id} has since set {name} = {value}."
    } else {
      "But change {id} has since removed {name}."
    }
  )
}

pub fn rollback_summary(rollback: Rollback) -> Text {
  survivors = if rollback.survivors.is_empty() {
    "No other change was pending or had been made since."
  } else {
    "Survived: {numbers(rollback.survivors)}."
  }

  "Undone at {date(rollback.at)}: {numbers(rollback.undone)}. {survivors}"
}

// The summary, and then each change that it names, as that stands now.
pub fn rollback(ledger: Ledger, done: Rollback, now: Instant) -> List<Text> {
  var lines: List<Text> = [rollback_summary(done)]
  for id in done.undone + done.survivors { lines.append(change(ledger, id, now)) }
  lines
}

pub fn status(of: Status, now: Instant) -> Text {
  match of {
    :on_trial(deadline) => "on trial, {length(deadline.time_left(now) else 0s)} left"
    :held => "held"
    :permanent => "permanent"
    :undone(:expired) => "undone, because it wasn't confirmed in time"
    :undone(:canceled) => "undone on request"
    :undone(:not_applied(_)) => "undone, because it couldn't be applied"
    :undone(:relied_on(id)) => "undone, because it relied on {id}"
  }
}

fn reason(why: Reason, need: Id) -> Text {
  match why {
    :same_setting(name) => "both change {name}"
    :uses(term) => "uses {term}, which {need} introduced"
    :reuses(term) => "uses {term}, which {need} gave up"
    :removes(term) => "removes {term}, which {need} stopped using"
    :kept_defined(term) => "leaves {term} in use, and only {need} keeps it defined"
    :declared => "its author said so"
  }
}

pub fn setback(job: Str, last: Setback) -> Text {
  fault("{job} failed, and is tried every {length(last.retry.length)}", last.fault)
}

// Why a run failed, with what it printed on the lines below.
pub fn fault(headline: Str, cause: Fault) -> Text {
  first: List<Text> = ["{headline}: {cause.reason}"]
  (first + cause.printed).map(line => printable(line)).join("\n")
}

pub fn numbers(ids: [Id]) -> Text { ids.map(id => "{id}").join(", ") }

// To the second, in UTC.
fn date(moment: Moment) -> Text { "{moment}".cut('.').0 + "Z" }

// Rounds down, so that nobody counts on time that they don't have.
pub fn length(time: Duration) -> Text {
  if time < 1s { return "{time.ms()}ms" }
  seconds = time.seconds()
  parts = [(seconds / 3600, "h"), (seconds / 60 % 60, "m"), (seconds % 60, "s")]
  parts.filter(((count, _)) => count > 0).map(((count, unit)) => "{count}{unit}").join("")
}
