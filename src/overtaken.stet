// An editor that has the folder's lock expects the configuration to stay as it is. If changes are
// undone in spite of it, it may save them back. So a mark is kept until it has let go of the lock,
// and the mark's name has the number of the first rollback that the editor has missed.
import io
import ./store { config_name }

const mark_prefix = ".trial-overtaken-"

// Returns none unless an editor has been overtaken.
pub fn first_missed(folder: io.Folder) -> Size? {
  folder.list_names()
    .filter_map(name => Size.of(try (try name.strip_prefix(mark_prefix)).to_int()))
    .min()
}

pub fn mark(folder: io.Folder, rollback: Size) {
  if first_missed(folder) is none { folder.stage(config_name, [], at: "{mark_prefix}{rollback}") }
}

pub fn unmark(folder: io.Folder, rollback: Size) { folder.remove("{mark_prefix}{rollback}") }
