// Saves the ledger and the configuration, so that no crash leaves one without the other.
//
// Both are first written under other names. Swapping the new configuration with the old is the one
// step that makes the change. After a crash, the file that's left beside the configuration shows
// whether that happened. The configuration itself can't, since anyone may have edited it by then.
import io
import json
import ./config { Parsed }
import ./displaced
import ./ledger { Ledger }
import ./locks { full_patience }
import ./overtaken
import ./reading { Reading }
import ./still

pub const ledger_name = ".trial-ledger"
const next_config = ".trial-next-config"
const next_ledger = ".trial-next-ledger"
const draft_ledger = ".trial-draft-ledger"  // This one may be incomplete.

pub type Failure =
  | damaged(Text)
  | edited_meanwhile
  | uncertain(Text)  // The change may have been made.

// Returns none if there's no such file.
pub fn read_ledger(folder: io.Folder, name: Str = ledger_name) -> Ledger? {
  saved = folder.read(name) catch io.Error { reason: :missing, .. } { return none }
  json.decode_saved<Ledger>(saved) catch e { fail Failure.damaged("{name}: {e}") }
}

// Returns the contents with just the ledger's settings. Only such a file may be saved beside it.
pub fn matching(contents: [u8], ledger: Ledger) -> List<u8> {
  config.rewrite(contents, ledger.settings_in_file(), ledger.unsettled())
}

// Saves a ledger that leaves the configuration as it is.
pub fn save_ledger(folder: io.Folder, ledger: Ledger) {
  stage_ledger(folder, ledger)
  folder.rename(draft_ledger, ledger_name) catch e { fail Failure.uncertain("{e}") }
}

// Saves the ledger, and puts `contents` in place of the configuration that was `found`. `rollbacks`
// is how many the last ledger had.
pub fn save_both(
  folder: io.Folder,
  ledger: Ledger,
  contents: [u8],
  found: Reading,
  rollbacks: Size,
) {
  stage_ledger(folder, ledger)
  folder.stage(config.file_name, contents, at: next_config)
  folder.rename(draft_ledger, next_ledger)
  if found.is_being_written {
    first_missed = overtaken.first_missed(folder) else rollbacks
    displaced.prepare(folder, displaced.Seen { contents: found.contents, rollbacks: first_missed })
  } else if folder.read(config.file_name) != found.contents {
    fail Failure.edited_meanwhile
  }

  put_both_in_place(folder, found) catch io.Error(e) { fail Failure.uncertain("{e}") }
}

// Staging a file as if it were the configuration gives it the same permissions. So the ledger is
// shared by the same people, and its copies of their secrets are hidden from the same others.
fn stage_ledger(folder: io.Folder, ledger: Ledger) {
  folder.stage(config.file_name, json.encode(ledger), at: draft_ledger)
}

// An editor doesn't take the lock, and may save just before the configuration is replaced. A swap
// keeps what it replaces, so such an edit is seen, and put back.
fn put_both_in_place(folder: io.Folder, found: Reading) {
  // A swap is refused if its second file is open for writing, which protects a new writer.
  has_swapped = if found.is_being_written {
    folder.swap(config.file_name, next_config)
  } else {
    folder.swap(next_config, config.file_name)
  }

  if not has_swapped {
    folder.rename(next_config, config.file_name)  // This file system can't swap.
  } else if would_lose_an_edit(folder, found) {
    _ = folder.swap(next_config, config.file_name)
    folder.remove(next_ledger)
    fail Failure.edited_meanwhile
  }

  folder.rename(next_ledger, ledger_name)
  if has_swapped { put_away_next_config(folder) }
}

// Whether the file that has just been swapped out has more than was read, or may yet be given more.
fn would_lose_an_edit(folder: io.Folder, found: Reading) -> Bool {
  not displaced.is_prepared(folder, next_config)
    and (still.stays_open(folder, next_config, full_patience)
      or folder.read(next_config) != found.contents)
}

// Finishes a save that was cut short, or takes it back. Every turn begins with this.
pub fn recover(folder: io.Folder) {
  // The last turn may have died before it synced, and nothing is reported that a power cut could
  // take back.
  folder.sync()
  if read_ledger(folder, next_ledger) is some(next) {
    if is_still_waiting(folder, next) {
      folder.remove(next_ledger)
    } else {
      folder.rename(next_ledger, ledger_name)
    }
  }

  if folder.exists(next_config) { put_away_next_config(folder) }
  if folder.exists(draft_ledger) { folder.remove(draft_ledger) }
  displaced.tidy(folder)
}

// After a swap, this name belongs to the old configuration.
fn put_away_next_config(folder: io.Folder) {
  if displaced.is_prepared(folder, next_config) {
    displaced.keep(folder, next_config)
  } else {
    folder.remove(next_config, durable: false)
  }
}

// The new configuration matches the new ledger, and the old one doesn't, or it wouldn't be
// replaced.
fn is_still_waiting(folder: io.Folder, next: Ledger) -> Bool {
  beside = folder.read(next_config) catch io.Error { reason: :missing, .. } { return false }
  if matching(beside, next) != beside { return false }
  layout = next.layout else return true
  layout.sighting(next, Parsed(beside).entries) == layout.seen
}
