// Reads the configuration, and decides whether what was read is whole.
//
// People save the file without taking a turn, and may hang partway through. A turn deals with that
// in this order:
// 1. It waits a while for the folder's lock (locks.stet), and here for a writer to close the file.
// 2. It makes sure that no save overlapped the read (still.stet).
// 3. If a writer outlasts the wait, it goes ahead with a reading that `is_being_written`. What the
//    writer may just not have reached yet isn't taken for an edit (unfinished.stet).
// 4. If it then has to replace the file, the writer's is kept, and a later turn carries over the
//    rest of what's written there (displaced.stet).
// 5. Whether it went ahead of a writer or of the folder's lock, it leaves a mark, so that what it
//    undoes is undone again if that editor saves it back (overtaken.stet).
import io
import tasks
import ./config { Parsed }
import ./still

pub type Reading {
  pub readonly contents: List<u8>,
  pub readonly parsed: Parsed,

  // When the wait ran out, another program still had the file open, or it wouldn't stay still.
  pub readonly is_being_written: Bool,
}

// Lets a writer finish first. After `generate > config` has begun, the file is empty for a while.
pub fn Reading.once_closed(folder: io.Folder, give_up: MonotonicTime) -> Reading {
  is_being_written = still.stays_open(folder, config.file_name, give_up - Clock.monotonic())
  contents = folder.read(config.file_name) catch io.Error { reason: :missing, .. } {
    fail config.NotFound {}
  }

  Reading { parsed: Parsed(contents), contents, is_being_written }
}

// A save in place can empty the file just after it was seen to have no writer. This reads it again
// until that's ruled out. It takes a moment, which is only spent on a reading that `must_be_whole`.
pub fn Reading.once_still(
  take self,
  folder: io.Folder,
  give_up: MonotonicTime,
  must_be_whole: fn(Parsed) -> Bool,
) -> Reading {
  while not @is_being_written
      and must_be_whole(@parsed)
      and not still.is_whole(folder, config.file_name, @contents) {
    if Clock.monotonic() >= give_up or tasks.is_canceled() {
      return Reading { ..self, is_being_written: true }
    }

    self = Reading.once_closed(folder, give_up)
  }

  self
}

// What there will be to read once these contents are saved. If they're new, they go in a new file,
// which has no writer.
pub fn Reading.after_saving(self, take contents: List<u8>) -> Reading {
  if contents == @contents { return Reading { ..self, contents } }
  Reading { parsed: Parsed(contents), contents, is_being_written: false }
}
