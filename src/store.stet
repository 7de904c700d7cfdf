// The shared folder, which is the working one. Whoever has a Store has the turn at it.
//
// It keeps the ledger and the configuration as they are on disk. reading.stet decides whether the
// configuration is whole, and saving.stet replaces the two safely.
import io
import ./config { Parsed, Settings, Values }
import ./displaced
import ./layout { Layout }
import ./ledger { Ledger }
import ./locks { Locks }
import ./overtaken
import ./reading { Reading }
import ./saving
import ./script
import ./unfinished

pub type Store {
  pub readonly folder: io.Folder,
  pub readonly ledger: Ledger,  // As it was last saved.
  pub readonly locks: Locks,
  reading: Reading,

  // The folder has a script. A turn overlooks that if there's no ledger yet and the file is being
  // written, since noticing it would save a first ledger that's made of half a file.
  pub readonly uses_script: Bool,
}

pub fn Store.open() -> Store {
  folder = io.Folder.open_to_edit(".")
  locks = Locks.take_both(folder)
  saving.recover(folder)
  has_script = script.exists(folder)
  (reading, saved) = read_both(folder, locks.patience, has_script)
  Store {
    uses_script: has_script and (saved is not none or not reading.is_being_written),
    ledger: saved else Ledger.new(reading.parsed.settings, Clock.now()),
    folder,
    locks,
    reading,
  }
}

// Returns the configuration, and the ledger if there is one. The reading has to be whole if it may
// be given to the script, or be taken for an edit.
fn read_both(folder: io.Folder, patience: Duration, has_script: Bool) -> (Reading, Ledger?) {
  give_up = Clock.monotonic() + patience
  first = Reading.once_closed(folder, give_up)
  saved = saving.read_ledger(folder)
  (first.once_still(folder, give_up, found => has_script or not is_unedited(found, saved)), saved)
}

// Whether the ledger has nothing to learn from the file.
fn is_unedited(found: Parsed, saved: Ledger?) -> Bool {
  saved is some(ledger)
    and ledger.layout is some(layout)
    and found.settings == ledger.settings
    and found.entries == layout.seen
}

// Puts what was written to a displaced file in the configuration, as if by hand.
pub fn Store.carry_over(edit self, name: Str) {
  // This may displace another writer, after which the file won't show that it's half written.
  if @reading.is_being_written {
    var ledger = copy @ledger
    ledger.set_unfinished(@unfinished_edits(ledger.settings))
    @commit(ledger, @reading)
  }

  seen = displaced.read_seen(@folder, name)
  merged =
    displaced.merge(@reading.contents, seen.contents, @folder.read(name), @ledger.unsettled())

  // The writer may have been working from a copy that has changes that were undone since.
  overtaken.mark(@folder, seen.rollbacks)
  @commit(copy @ledger, @reading.after_saving(merged))
  displaced.discard(@folder, name)
}

// If so, the configuration may be half written.
pub fn Store.is_being_edited(self) -> Bool {
  @reading.is_being_written or @locks.has_overtaken_an_editor()
}

// What the configuration file has, which differs from the ledger after an edit by hand.
pub fn Store.settings(self) -> Settings { @reading.parsed.settings }

// What the script is given, which has all of the ledger's settings even if a writer has stalled.
pub fn Store.whole_contents(self) -> List<u8> {
  var written = displaced.all_seen(@folder)
  if @reading.is_being_written { written.push(@reading.contents) }
  if written.is_empty() and @ledger.unfinished.is_empty() { return @reading.contents }
  unfinished.completed(@reading.contents, written, @ledger)
}

// The edits that are waiting for a writer, which may have the file or one that was displaced.
pub fn Store.unfinished_edits(self, known: Settings) -> Values {
  var values = if displaced.exists(@folder) { copy @ledger.unfinished } else { Values() }
  if @reading.is_being_written {
    for name, value in unfinished.find(known, @reading.contents) { values[name] = value }
    if @ledger.layout is some(layout) {
      for name in layout.short_of_lines(@reading.parsed.entries) {
        values[name] = @reading.parsed.settings.get(name)
      }
    }
  }

  values
}

// Saves the ledger, and makes the configuration match it.
pub fn Store.save(edit self, take ledger: Ledger) {
  claim if succeeds {
    @ledger.settings == (old ledger).settings
      and @ledger.changes == (old ledger).changes
      and @ledger.rollbacks == (old ledger).rollbacks
      and @ledger.unfinished == (old ledger).unfinished
      and @ledger.runs == (old ledger).runs
      and @ledger.set_aside == (old ledger).set_aside
      and @ledger.comebacks == (old ledger).comebacks
  }

  found = @reading.parsed.entries
  var layout = @ledger.layout else Layout.guess(@ledger, found)
  if ledger == @ledger and layout.sighting(ledger, found) == layout.seen { return }

  wanted = layout.follow(
    @ledger,
    ledger,
    found,
    @reading.is_being_written,
    overtaken.first_missed(@folder),
  )
  contents = saving.matching(config.put_back(@reading.contents, wanted), ledger)
  next = @reading.after_saving(contents)
  layout.seen = layout.sighting(ledger, next.parsed.entries)
  ledger.set_layout(layout)
  @commit(ledger, next)
}

fn Store.commit(edit self, take ledger: Ledger, take next: Reading) {
  if next.contents == @reading.contents {
    saving.save_ledger(@folder, ledger)
  } else {
    saving.save_both(@folder, ledger, next.contents, @reading, @ledger.rollbacks.size)
  }

  (@ledger, @reading) = (ledger, next)
}
