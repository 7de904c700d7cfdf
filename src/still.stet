// Tells a whole file from one that's being saved in place. Looking for a writer isn't enough, since
// a save can begin just after that, or end just before it.
import file_details
import io
import system { FileTime }
import tasks

// Two saves that are closer than this may give the file the same time.
const disk_clock_tick = 10ms

// Whether the file has had just these contents, and no writer, at some moment since this was
// called.
pub fn is_whole(folder: io.Folder, name: Str, contents: [u8]) -> Bool {
  before = version(folder, name)
  _ = tasks.sleep(disk_clock_tick)

  // A save that overlaps the read either still has the file open, or has left it a later time.
  again = folder.read(name) catch io.Error { reason: :missing | :changed, .. } { return false }
  again == contents and folder.is_open_for_writing(name) != true and version(folder, name) == before
}

// This goes by the time of the last change, since `cp -p` puts the time of modification back.
fn version(folder: io.Folder, name: Str) -> (Int, FileTime)? {
  details = try file_details.metadata_in(folder, name)
  (details.inode, details.changed)
}

// Waits for any writer to close the file. Returns true if one hasn't in time.
pub fn stays_open(folder: io.Folder, name: Str, patience: Duration) -> Bool {
  give_up = Clock.monotonic() + patience
  while folder.is_open_for_writing(name) == true {
    if Clock.monotonic() >= give_up or tasks.sleep(10ms) is not :woke { return true }
  }

  false
}
