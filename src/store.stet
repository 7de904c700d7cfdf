// The shared folder, which is the working one. Whoever has a Store has the folder's lock.
//
// The configuration and the ledger have to change together, so both are first written under other
// names. Renaming the configuration into place is the one step that makes the change. After a
// crash, that file is either still waiting, and the change never happened, or it isn't, and the
// ledger has to follow. Neither depends on what the configuration holds, which anyone may have
// edited by then.
import io
import json
import tasks
import ./config { Settings }
import ./ledger { Ledger }

pub const config_name = "config"
const ledger_name = ".trial-ledger"
const next_config = ".trial-next-config"
const next_ledger = ".trial-next-ledger"
const draft_ledger = ".trial-draft-ledger"  // For a change that leaves the configuration alone.

// How long to wait for another program to finish writing the configuration.
const writer_patience = 5s

pub type Failure =
  | no_config
  | damaged(Text)
  | edited_meanwhile
  | uncertain(Text)  // The change may have been made.

pub type Store {
  pub readonly folder: io.Folder,
  pub readonly ledger: Ledger,  // As it was last saved.
  contents: List<u8>,
  _lock: io.Lock,
}

pub fn Store.open() -> Store {
  folder = io.Folder.open_to_edit(".")
  lock = folder.lock()
  recover(folder)
  contents = read_config(folder)
  ledger = read_ledger(folder) else Ledger.new(config.parse(contents), Clock.now())
  Store { folder, ledger, contents, _lock: lock }
}

// What the configuration file has, which differs from the ledger after an edit by hand.
pub fn Store.settings(self) -> Settings { config.parse(@contents) }

fn recover(folder: io.Folder) {
  // The last run may have died before it synced, and nothing is reported that a power cut could
  // take back.
  folder.sync()
  if folder.exists(next_config) {
    folder.remove(next_ledger)
    folder.remove(next_config)
  } else if folder.exists(next_ledger) {
    folder.rename(next_ledger, ledger_name)
  }
}

fn read_config(folder: io.Folder) -> List<u8> {
  // After `generate > config` has begun, the file is empty for a while.
  give_up = Clock.monotonic() + writer_patience
  while folder.is_open_for_writing(config_name) == true and Clock.monotonic() < give_up {
    if tasks.sleep(10ms) is not :woke { break }
  }

  folder.read(config_name) catch io.Error { reason: :missing, .. } { fail Failure.no_config }
}

fn read_ledger(folder: io.Folder) -> Ledger? {
  saved = folder.read(ledger_name) catch io.Error { reason: :missing, .. } { return none }
  json.decode_saved<Ledger>(saved) catch e { fail Failure.damaged("{ledger_name}: {e}") }
}

// Saves the ledger, and makes the configuration match it.
pub fn Store.save(edit self, take ledger: Ledger) {
  if ledger == @ledger { return }

  // Staging a file as if it were the configuration gives it the same permissions. So the ledger is
  // shared by the same people, and its copies of their secrets are hidden from the same others.
  contents = config.rewrite(@contents, ledger.settings, ledger.unsettled())
  if contents == @contents {
    @folder.remove(draft_ledger, durable: false)
    @folder.stage(config_name, json.encode(ledger), at: draft_ledger)
    put_in_place(@folder, draft_ledger, ledger_name)
  } else {
    @folder.stage(config_name, contents, at: next_config)
    @folder.stage(config_name, json.encode(ledger), at: next_ledger)
    if read_config(@folder) != @contents { fail Failure.edited_meanwhile }
    put_in_place(@folder, next_config, config_name)
    put_in_place(@folder, next_ledger, ledger_name)
  }

  (@ledger, @contents) = (ledger, contents)
}

fn put_in_place(folder: io.Folder, from: Str, to: Str) {
  folder.rename(from, to) catch e { fail Failure.uncertain("{e}") }
}
