// A turn at the folder takes two locks. The first keeps this program's runs apart, and is waited
// for as long as it takes. The second is the folder's own, which people take to edit by hand. An
// editor can hang with that one, so a turn goes ahead without it in the end.
import file_details
import io
import ./config
import ./deadline { Instant }
import ./overtaken

const turn_lock = ".trial-lock"

// How long to wait for another program to finish writing the configuration, or to unlock the
// folder.
pub const full_patience = 5s

// Once a turn has waited in vain, the next ones only allow for a save that's under way. Otherwise
// their waits would add up, and keep those in the queue from confirming in time.
const short_patience = 100ms

pub type Locks {
  pub readonly taken_at: Instant,   // Turns are in the order of these times.
  pub readonly patience: Duration,  // How long this turn waits for an editor.
  editors: io.Lock?,
  _turn: io.File,
}

pub fn Locks.take_both(folder: io.Folder) -> Locks {
  if not folder.exists(turn_lock) { create_turn_lock(folder) }
  turn = folder.open(turn_lock)
  turn.lock()
  taken_at = Instant.now()
  patience = if overtaken.first_missed(folder) is none { full_patience } else { short_patience }
  Locks { taken_at, patience, editors: lock_out_editors(folder, patience), _turn: turn }
}

pub fn Locks.has_overtaken_an_editor(self) -> Bool { @editors is none }

fn lock_out_editors(folder: io.Folder, patience: Duration) -> io.Lock? {
  folder.lock(wait: patience) catch io.Error { reason: :busy, .. } { return none }
}

// It's never replaced, so it can't follow the configuration's permissions. But it's empty, and
// reading it is enough to lock it, so anyone may.
fn create_turn_lock(folder: io.Folder) {
  if not folder.exists(config.file_name) { fail config.NotFound {} }
  file = folder.create_new(turn_lock, none) catch io.Error { reason: :exists, .. } { return }
  file_details.set_metadata(file, mode: 0o644)
}
