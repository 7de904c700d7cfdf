// Someone who's partway through an edit by hand expects the configuration to stay as it is. If
// changes are undone in spite of them, they may save those back. So a mark is kept from the first
// turn that goes ahead until they've finished, and its name has the number of the first rollback
// that they'll have missed. A displaced writer gets one again for the turn that carries its lines
// over.
import io
import ./config

const mark_prefix = ".trial-overtaken-"

// Returns none unless an editor has been overtaken.
pub fn first_missed(folder: io.Folder) -> Size? {
  folder.list_names()
    .filter_map(name => Size.of(try (try name.strip_prefix(mark_prefix)).to_int()))
    .min()
}

pub fn mark(folder: io.Folder, rollback: Size) {
  if first_missed(folder) is some(first) and first <= rollback { return }
  folder.stage(config.file_name, [], at: "{mark_prefix}{rollback}")
}

pub fn unmark(folder: io.Folder, rollback: Size) { folder.remove("{mark_prefix}{rollback}") }
