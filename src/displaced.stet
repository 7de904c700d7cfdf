// A program can keep the configuration open for ever, as `cat >> config` does when its engineer is
// cut off. A trial has to be undone all the same, so the file is replaced under that writer. What
// it writes next goes to the old file, which is kept, along with a copy of what had been seen of
// it. Once the writer has closed it, the difference between the two is carried over.
//
// Both are named after the old file's inode, so that it can be recognized after a crash.
import bytes { Bytes }
import io
import ./config

const file_prefix = ".trial-displaced-"
const seen_prefix = ".trial-seen-"

fn inode(folder: io.Folder, name: Str) -> Int {
  (folder.stat(name) else fail folder.error(name, :missing)).inode
}

// What had been read of a file, and how many rollbacks there had been, when it was replaced.
pub data Seen { contents: List<u8>, rollbacks: Size }

pub Seen is Bytes { is_saved = true }

// Call this before the configuration is replaced.
pub fn prepare(folder: io.Folder, seen: Seen) {
  folder.stage(
    config.file_name,
    bytes.encode(seen),
    at: "{seen_prefix}{inode(folder, config.file_name)}",
  )
}

// Whether this file is a configuration that `prepare` was called for.
pub fn is_prepared(folder: io.Folder, name: Str) -> Bool {
  folder.exists("{seen_prefix}{inode(folder, name)}")
}

pub fn keep(folder: io.Folder, name: Str) {
  folder.rename(name, "{file_prefix}{inode(folder, name)}")
}

fn seen_name(file: Str) -> Text { "{seen_prefix}{file.trim_prefix(file_prefix)}" }

pub fn exists(folder: io.Folder) -> Bool {
  folder.list_names().any(name => name.starts_with(file_prefix))
}

// Returns the displaced files whose writers have finished. Only a file's owner can tell, so anyone
// else leaves it.
pub fn closed(folder: io.Folder) -> List<Text> {
  folder.list_names()
    .filter(name => name.starts_with(file_prefix) and folder.is_open_for_writing(name) == false)
}

pub fn read_seen(folder: io.Folder, file: Str) -> Seen {
  bytes.try_decode<Seen>(folder.read(seen_name(file)))
    else fail folder.error(seen_name(file), :invalid)
}

// What had been read of each displaced file.
pub fn all_seen(folder: io.Folder) -> List<List<u8>> {
  folder.list_names()
    .filter(name => name.starts_with(file_prefix))
    .map(name => read_seen(folder, name).contents)
}

pub fn discard(folder: io.Folder, file: Str) {
  folder.remove(file)
  folder.remove(seen_name(file))
}

// Removes what a crash has left after `prepare`, or during `discard`.
pub fn tidy(folder: io.Folder) {
  for name in folder.list_names() {
    file = "{file_prefix}{name.strip_prefix(seen_prefix) else continue}"
    if not folder.exists(file) { folder.remove(name) }
  }
}

// Returns `current` with the changes that turned `seen` into `written`. It may be repeated after a
// crash, and then changes nothing.
pub fn merge(current: [u8], seen: [u8], written: [u8], unsettled: Set<Text>) -> List<u8> {
  changed = config.differences(config.parse(seen), config.parse(written))
  var wanted = config.parse(current)
  for name, value in changed { config.set(edit wanted, name, value) }

  // The writer's own lines are added, so that it keeps its comments.
  var known = Set<List<u8>>(), layout = without_half_line(current, seen, written)
  for line in concat([seen, "\n", current]).split('\n') { known.add(line) }
  for line in written.split('\n') {
    if line.is_empty() or known.has(line) { continue }
    if config.parse(line).any((name, _) => not changed.has(name)) { continue }
    if layout.last() is some(last) and last != '\n' { layout.push('\n') }
    layout.extend(concat([line, "\n"]))
  }

  config.rewrite(layout, wanted, unsettled)
}

// The writer may have been in the middle of a line, whose whole is then added in its place.
fn without_half_line(current: [u8], seen: [u8], written: [u8]) -> List<u8> {
  half = config.unended_line(seen)
  if half.is_empty() or written.split('\n').has(half) { return copy current }
  var lines = List<List<u8>>()
  for line in current.split('\n') {
    if line != half { lines.push(copy line) }
  }

  lines.join("\n".bytes)
}
