// The shared folder, which is the working one. Whoever has a Store has the turn at it.
//
// The configuration and the ledger have to change together, so both are first written under other
// names. Swapping the new configuration with the old is the one step that makes the change. After a
// crash, the file that's left beside the configuration shows whether that happened. The
// configuration itself can't, since anyone may have edited it by then.
import io
import json
import ./config { Parsed, Settings, Values }
import ./displaced
import ./layout { Layout }
import ./ledger { Ledger }
import ./locks { Locks, full_patience }
import ./overtaken
import ./reading { Reading }
import ./script
import ./still
import ./unfinished

pub const ledger_name = ".trial-ledger"
const next_config = ".trial-next-config"
const next_ledger = ".trial-next-ledger"
const draft_ledger = ".trial-draft-ledger"  // This one may be incomplete.

pub type Failure =
  | damaged(Text)
  | edited_meanwhile
  | being_edited     // Someone is partway through an edit by hand.
  | uncertain(Text)  // The change may have been made.

pub type Store {
  pub readonly folder: io.Folder,
  pub readonly ledger: Ledger,  // As it was last saved.
  pub readonly locks: Locks,
  reading: Reading,

  // The folder has a script. A turn overlooks that if there's no ledger yet and the file is being
  // written, since noticing it would save a first ledger that's made of half a file.
  pub readonly uses_script: Bool,
}

pub fn Store.open() -> Store {
  folder = io.Folder.open_to_edit(".")
  locks = Locks.take_both(folder)
  recover(folder)
  has_script = script.exists(folder)
  (reading, saved) = read_both(folder, locks.patience, has_script)
  Store {
    uses_script: has_script and (saved is not none or not reading.is_being_written),
    ledger: saved else Ledger.new(reading.parsed.settings, Clock.now()),
    folder,
    locks,
    reading,
  }
}

// Returns the configuration, and the ledger if there is one. The reading has to be whole if it may
// be given to the script, or be taken for an edit.
fn read_both(folder: io.Folder, patience: Duration, has_script: Bool) -> (Reading, Ledger?) {
  give_up = Clock.monotonic() + patience
  first = Reading.once_closed(folder, give_up)
  saved = read_ledger(folder, ledger_name)
  (first.once_still(folder, give_up, found => has_script or not is_unedited(found, saved)), saved)
}

// Whether the ledger has nothing to learn from the file.
fn is_unedited(found: Parsed, saved: Ledger?) -> Bool {
  saved is some(ledger)
    and ledger.layout is some(layout)
    and found.settings == ledger.settings
    and found.entries == layout.seen
}

// Puts what was written to a displaced file in the configuration, as if by hand.
pub fn Store.carry_over(edit self, name: Str) {
  // This may displace another writer, after which the file won't show that it's half written.
  if @reading.is_being_written {
    var ledger = copy @ledger
    ledger.set_unfinished(@unfinished_edits(ledger.settings))
    @commit(ledger, @reading)
  }

  seen = displaced.read_seen(@folder, name)
  merged =
    displaced.merge(@reading.contents, seen.contents, @folder.read(name), @ledger.unsettled())

  // The writer may have been working from a copy that has changes that were undone since.
  overtaken.mark(@folder, seen.rollbacks)
  @commit(copy @ledger, @reading.after_saving(merged))
  displaced.discard(@folder, name)
}

// If so, the configuration may be half written.
pub fn Store.is_being_edited(self) -> Bool {
  @reading.is_being_written or @locks.has_overtaken_an_editor()
}

// What the configuration file has, which differs from the ledger after an edit by hand.
pub fn Store.settings(self) -> Settings { @reading.parsed.settings }

// What the script is given, which has all of the ledger's settings even if a writer has stalled.
pub fn Store.whole_contents(self) -> List<u8> {
  var written = displaced.all_seen(@folder)
  if @reading.is_being_written { written.push(@reading.contents) }
  if written.is_empty() and @ledger.unfinished.is_empty() { return @reading.contents }
  unfinished.completed(@reading.contents, written, @ledger)
}

// The edits that are waiting for a writer, which may have the file or one that was displaced.
pub fn Store.unfinished_edits(self, known: Settings) -> Values {
  var values = if displaced.exists(@folder) { copy @ledger.unfinished } else { Values() }
  if @reading.is_being_written {
    for name, value in unfinished.find(known, @reading.contents) { values[name] = value }
    if @ledger.layout is some(layout) {
      for name in layout.short_of_lines(@reading.parsed.entries) {
        values[name] = @reading.parsed.settings.get(name)
      }
    }
  }

  values
}

fn recover(folder: io.Folder) {
  // The last run may have died before it synced, and nothing is reported that a power cut could
  // take back.
  folder.sync()
  if read_ledger(folder, next_ledger) is some(next) {
    if is_still_waiting(folder, next) {
      folder.remove(next_ledger)
    } else {
      folder.rename(next_ledger, ledger_name)
    }
  }

  if folder.exists(next_config) { put_away_next_config(folder) }
  if folder.exists(draft_ledger) { folder.remove(draft_ledger) }
  displaced.tidy(folder)
}

// After a swap, this name belongs to the old configuration.
fn put_away_next_config(folder: io.Folder) {
  if displaced.is_prepared(folder, next_config) {
    displaced.keep(folder, next_config)
  } else {
    folder.remove(next_config, durable: false)
  }
}

// The new configuration matches the new ledger, and the old one doesn't, or it wouldn't be
// replaced.
fn is_still_waiting(folder: io.Folder, next: Ledger) -> Bool {
  beside = folder.read(next_config) catch io.Error { reason: :missing, .. } { return false }
  if matching(beside, next) != beside { return false }
  layout = next.layout else return true
  layout.sighting(next, Parsed(beside).entries) == layout.seen
}

fn matching(contents: [u8], ledger: Ledger) -> List<u8> {
  config.rewrite(contents, ledger.settings_in_file(), ledger.unsettled())
}

fn read_ledger(folder: io.Folder, name: Str) -> Ledger? {
  saved = folder.read(name) catch io.Error { reason: :missing, .. } { return none }
  json.decode_saved<Ledger>(saved) catch e { fail Failure.damaged("{name}: {e}") }
}

// Saves the ledger, and makes the configuration match it.
pub fn Store.save(edit self, take ledger: Ledger) {
  claim if succeeds {
    @ledger.settings == (old ledger).settings
      and @ledger.changes == (old ledger).changes
      and @ledger.rollbacks == (old ledger).rollbacks
      and @ledger.unfinished == (old ledger).unfinished
      and @ledger.runs == (old ledger).runs
      and @ledger.set_aside == (old ledger).set_aside
      and @ledger.comebacks == (old ledger).comebacks
  }

  found = @reading.parsed.entries
  var layout = @ledger.layout else Layout.guess(@ledger, found)
  if ledger == @ledger and layout.sighting(ledger, found) == layout.seen { return }

  wanted = layout.follow(
    @ledger,
    ledger,
    found,
    @reading.is_being_written,
    overtaken.first_missed(@folder),
  )
  next = @reading.after_saving(matching(config.put_back(@reading.contents, wanted), ledger))
  layout.seen = layout.sighting(ledger, next.parsed.entries)
  ledger.set_layout(layout)
  @commit(ledger, next)
}

fn Store.commit(edit self, take ledger: Ledger, take next: Reading) {
  // Staging a file as if it were the configuration gives it the same permissions. So the ledger is
  // shared by the same people, and its copies of their secrets are hidden from the same others.
  @folder.stage(config.file_name, json.encode(ledger), at: draft_ledger)
  if next.contents == @reading.contents {
    @folder.rename(draft_ledger, ledger_name) catch e { fail Failure.uncertain("{e}") }
  } else {
    @folder.stage(config.file_name, next.contents, at: next_config)
    @folder.rename(draft_ledger, next_ledger)
    if @reading.is_being_written {
      rollbacks = overtaken.first_missed(@folder) else @ledger.rollbacks.size
      displaced.prepare(@folder, displaced.Seen { contents: @reading.contents, rollbacks })
    } else if @folder.read(config.file_name) != @reading.contents {
      fail Failure.edited_meanwhile
    }

    @put_both_in_place() catch io.Error(e) { fail Failure.uncertain("{e}") }
  }

  (@ledger, @reading) = (ledger, next)
}

// An editor doesn't take the lock, and may save just before the configuration is replaced. A swap
// keeps what it replaces, so such an edit is seen, and put back.
fn Store.put_both_in_place(self) {
  // A swap is refused if its second file is open for writing, which protects a new writer.
  has_swapped = if @reading.is_being_written {
    @folder.swap(config.file_name, next_config)
  } else {
    @folder.swap(next_config, config.file_name)
  }

  if not has_swapped {
    @folder.rename(next_config, config.file_name)  // This file system can't swap.
  } else if @would_lose_an_edit() {
    _ = @folder.swap(next_config, config.file_name)
    @folder.remove(next_ledger)
    fail Failure.edited_meanwhile
  }

  @folder.rename(next_ledger, ledger_name)
  if has_swapped { put_away_next_config(@folder) }
}

// Whether the file that has just been swapped out has more than was read, or may yet be given more.
fn Store.would_lose_an_edit(self) -> Bool {
  not displaced.is_prepared(@folder, next_config)
    and (still.stays_open(@folder, next_config, full_patience)
      or @folder.read(next_config) != @reading.contents)
}
