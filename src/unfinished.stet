// A program that writes the configuration afresh can stall halfway. What it hasn't reached yet
// looks removed, and would look new when it arrived, so that a permanent setting could come to rely
// on a trial. Such an *unfinished* edit is left as it is in the file, but isn't taken in as a
// change until the writer has closed that.
import ./config { Settings, Values }
import ./deadline { Instant }
import ./hand_edits
import ./ledger { Ledger }

// Returns the differences from `known` that more writing could take back: the settings that are
// missing, and the one on a last line that hasn't ended.
pub fn find(known: Settings, contents: [u8]) -> Values {
  cut_short = config.parse(config.unended_line(contents))
  var values = config.differences(known, config.parse(contents))
  values.retain((name, value) => value is none or cut_short.has(name))
  values
}

// Returns the file with just the ledger's settings, and without the line that any writer was in the
// middle of. `written` has what each had written.
pub fn completed(contents: [u8], written: [List<u8>], ledger: Ledger) -> List<u8> {
  var lines = contents.split('\n').map(line => copy line)
  if not config.unended_line(contents).is_empty() { lines.push([]) }
  for text in written {
    half = config.unended_line(text)
    if not half.is_empty() and lines.find_last_where(line => line == half) is some(at) {
      _ = lines.remove(at)
    }
  }

  config.rewrite(lines.join("\n".bytes), ledger.settings, ledger.unsettled())
}

// Takes in the edits that were `found` in the file, except for those that are `unfinished`.
pub fn take_in_others(
  edit ledger: Ledger,
  take found: Settings,
  take unfinished: Values,
  now: Moment,
) {
  unfinished.retain((name, value) => found.get(name) == value)
  for name, _ in unfinished { config.set(edit found, name, ledger.settings.get(name)) }
  hand_edits.take_in(edit ledger, found, now)
  ledger.set_unfinished(unfinished)
}

// An unfinished edit may be a real one, and can't be left in the file once what it would rely on
// has gone. This returns those that survive the rollbacks between `before` and `after`.
pub fn survivors(before: Ledger, after: Ledger, now: Instant) -> Values {
  var values = copy after.unfinished
  if values.is_empty() or after.rollbacks.size == before.rollbacks.size { return values }

  var if_real = copy before
  hand_edits.take_in(edit if_real, before.settings_in_file(), now.date)
  for rollback in after.rollbacks[before.rollbacks.size..] {
    for id in rollback.undone { if_real.roll_back(now, canceled: id) }
  }

  values.retain((name, value) => if_real.settings.get(name) == value)
  values
}
