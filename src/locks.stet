// A turn at the folder takes two locks. The first keeps this program's runs apart, and is waited
// for as long as it takes. The second is the folder's own, which people take to edit by hand. An
// editor can hang with that one, so a turn goes ahead without it in the end.
import file_details
import io
import ./deadline { Instant }
import ./overtaken
import ./store { config_name }

const turn_lock = ".trial-lock"

pub type Locks {
  pub readonly taken_at: Instant,  // Turns are in the order of these times.
  editors: io.Lock?,
  _turn: io.File,
}

pub fn Locks.take_both(folder: io.Folder, patience: Duration) -> Locks {
  if not folder.exists(turn_lock) { create_turn_lock(folder) }
  turn = folder.open(turn_lock)
  turn.lock()
  Locks { taken_at: Instant.now(), editors: lock_out_editors(folder, patience), _turn: turn }
}

pub fn Locks.has_overtaken_an_editor(self) -> Bool { @editors is none }

fn lock_out_editors(folder: io.Folder, patience: Duration) -> io.Lock? {
  is_known_to_hang = overtaken.first_missed(folder) is not none
  folder.lock(
    wait: if is_known_to_hang { 0s } else { patience }
  ) catch io.Error { reason: :busy, .. } {
    return none
  }
}

// It's never replaced, so it can't follow the configuration's permissions. But it's empty, and
// reading it is enough to lock it, so anyone may.
fn create_turn_lock(folder: io.Folder) {
  if not folder.exists(config_name) { fail store.Failure.no_config }
  file = folder.create_new(turn_lock, none) catch io.Error { reason: :exists, .. } { return }
  file_details.set_metadata(file, mode: 0o644)
}
