// A setting can have several lines, of which only the last counts, and lines that are marked as
// removed. Its value doesn't say which of those a change wrote. So the ledger also keeps the lines
// that each setting had before each pending change, and an undo puts those back.
import ./config { Entries, Entry }
import ./hand_edits
import ./ledger { Id, Ledger }

// Both leave out a setting that just has the usual line for its value, as nearly all do.
pub data Layout {
  seen: Entries = Map(),             // What the file had when the ledger was saved.
  before: Map<Id, Entries> = Map(),  // What it had of each pending change's settings before that.
}

fn lines_of(entries: Entries, name: Str, value: Text?) -> List<Entry> {
  if entries.get(name) is some(lines) { return lines }
  if value is some(text) { [Entry { value: text }] } else { [] }
}

// The position of the line that counts.
fn counting(lines: [Entry]) -> Size? { lines.find_last_where(line => not line.is_removed) }

// What's `found` in the file, but as it was last seen wherever a writer hasn't finished.
pub fn Layout.sighting(self, ledger: Ledger, take found: Entries) -> Entries {
  for name, _ in ledger.unfinished {
    if @seen.get(name) is some(lines) { found[name] = lines } else { _ = found.swap_remove(name) }
  }

  found
}

// The settings that have fewer lines than were last seen. A writer that's stalled may only have got
// as far as one that's ignored.
pub fn Layout.short_of_lines(self, found: Entries) -> List<Text> {
  @seen.keys().filter(name => line_count(found, name) < line_count(@seen, name))
}

fn line_count(entries: Entries, name: Str) -> Int {
  (entries.get(name) else return 1).count(line => not line.is_removed)
}

// Follows the ledger from `was` to `ledger`, and returns the lines that have to replace those that
// were `found`. `missed` is the first rollback that an overtaken editor has missed.
pub fn Layout.follow(
  edit self,
  was: Ledger,
  ledger: Ledger,
  take found: Entries,
  is_being_written: Bool,
  missed: Size?,
) -> Entries {
  var wanted = @without_stale(was, found, missed else was.rollbacks.size)
  wanted.retain((name, lines) => lines != found[name] and not ledger.unfinished.has(name))
  for name, lines in wanted { found[name] = lines }

  @note_changes(was, ledger)

  // A line that's missing from a half-written file hasn't been deleted.
  if not is_being_written and was.unfinished.is_empty() { @note_other_edits(was, ledger, found) }
  for name, lines in @roll_back(was, ledger, found) { wanted[name] = lines }
  wanted
}

// Notes the lines from before each new change.
fn Layout.note_changes(edit self, was: Ledger, ledger: Ledger) {
  for id in was.changes.size..ledger.changes.size {
    for name, _ in ledger.changes[id].edits {
      if @seen.get(name) is some(lines) { @before.get_or_insert(id, Map())[name] = lines }
    }
  }
}

// An edit to just the lines that don't count isn't a change, so no undo may take it back. It's made
// to the lines from before each pending change too.
fn Layout.note_other_edits(edit self, was: Ledger, ledger: Ledger, found: Entries) {
  (pending, changes) = (was.pending(), ledger.changes[was.changes.size..])
  for name in Set.of(@seen.keys() + found.keys()) {
    value: Text? = was.settings.get(name)
    var from = lines_of(@seen, name, value), to = lines_of(found, name, value)
    if from == to or changes.any(change => change.edits.has(name)) { continue }
    for id in reverse pending {
      made = was.changes[id].edits.get(name) else continue
      edit before = @before.get_or_insert(id, Map())
      lines = lines_of(before, name, made.before)
      (from, to) = (lines, amended(lines, from, to))
      before[name] = to
    }
  }
}

// Returns the earlier `lines`, with the edit that turned the later ones `from` into `to`.
fn amended(lines: [Entry], from: [Entry], to: [Entry]) -> List<Entry> {
  last = counting(lines) else return lines
  own = from[counting(from) else return lines]

  // A line that has been deleted stays deleted, unless that was just a spare copy of it.
  (had, has) = (ignored(from), ignored(to))
  var limits = Map<Entry, Int>()
  for line, count in had {
    left = has.get(line) else 0
    if left < count { limits[line] = left }
  }

  var kept = with_at_most(lines[..last], limits)

  // A new line stays if it's above the change's own. One that's below it had overridden it.
  var copies_above = had.get(own) else 0
  for at, line in to {
    if line == own {
      if copies_above == 0 { break }
      copies_above -= 1
    } else if not had.has(line) and not line.is_removed {
      kept.insert(min(at, kept.size), line)
    }
  }

  kept + lines[last..]
}

// How many copies there are of each line above the one that counts.
fn ignored(lines: [Entry]) -> Map<Entry, Int> {
  var counts = Map<Entry, Int>()
  for line in lines[..counting(lines) else 0] { counts.increment(line) }
  counts
}

// Leaves out the copies of a line that are over its limit.
fn with_at_most(lines: [Entry], take limits: Map<Entry, Int>) -> List<Entry> {
  var kept = List<Entry>()
  for line in lines {
    if edit limits.get(line) is some(left) {
      if left == 0 { continue }
      left -= 1
    }

    kept.push(line)
  }

  kept
}

// Returns the lines to put back for the changes that have been undone since `was`, and forgets
// those of every change that's settled.
fn Layout.roll_back(edit self, was: Ledger, ledger: Ledger, found: Entries) -> Entries {
  var restored = Map<Text, List<Entry>>()

  // The latest goes first, so that a setting ends up as it was before the earliest.
  for rollback in reverse ledger.rollbacks[was.rollbacks.size..] {
    unsettled = ledger.unsettled()
    for id in reverse rollback.undone {
      before = @before.swap_remove(id) else Map()
      for name, made in ledger.changes[id].edits {
        // For any other setting, it's enough to rewrite the value.
        if found.has(name) or before.has(name) or unsettled.has(name) or restored.has(name) {
          restored[name] = lines_of(before, name, made.before)
        }
      }
    }
  }

  @before.retain((id, _) => ledger.is_pending(id))
  restored
}

// An editor that missed some rollbacks may have saved their lines back where they don't count.
// Returns the lines of each such setting without those.
fn Layout.without_stale(self, was: Ledger, found: Entries, first_missed: Size) -> Entries {
  var fresh = Map<Text, List<Entry>>()
  for at in first_missed..was.rollbacks.size {
    for id in was.rollbacks[at].undone {
      for name, made in was.changes[id].edits {
        lines = fresh.get(name) else found.get(name) else continue
        stale = Entry { value: made.after else continue }
        last = counting(lines) else continue
        limit = ignored(@seen.get(name) else []).get(stale) else 0
        fresh[name] = with_at_most(lines[..last], Map.of_pairs([(stale, limit)])) + lines[last..]
      }
    }
  }

  fresh
}

// For a ledger that has no layout, because it's new or an older build saved it.
pub fn Layout.guess(ledger: Ledger, found: Entries) -> Layout {
  var layout = Layout {}
  pending = ledger.pending()
  for name, lines in found {
    var earlier = guess_before(lines, ledger.settings.get(name), is_by_hand: true)
    layout.seen[name] = earlier
    for id in reverse pending {
      change = ledger.changes[id]
      made = change.edits.get(name) else continue
      earlier = guess_before(earlier, made.before, is_by_hand: change.author == hand_edits.author)
      layout.before.get_or_insert(id, Map())[name] = earlier
    }
  }

  layout
}

// A trial only sets the last line, but an edit by hand may have added lines below it.
fn guess_before(lines: [Entry], value: Text?, is_by_hand: Bool) -> List<Entry> {
  counted = counting(lines)
  if counted.map(at => lines[at].value) == value { return lines }
  text = value else {
    if is_by_hand { return lines.filter(line => line.is_removed) }
    return lines.map(line => Entry { ..line, is_removed: true })
  }

  own = Entry { value: text }
  if is_by_hand and lines.find_last_where(line => line == own) is some(at) { return lines[..=at] }
  if counted is some(at) { return lines[..at] + [own] }
  lines.first_items(max(lines.size - 1, 0)).map(line => Entry { value: line.value }) + [own]
}
