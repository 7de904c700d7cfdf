// Runs the folder's script once, to load a configuration into the running system.
import exec
import file_details
import io
import net
import unix { Metadata, Process }
import ./config
import ./ledger { Fault }
import ./still

pub const name = "apply"
const copy_name = ".trial-copy"
const script_copy_name = ".trial-script"

// Every process of a run inherits a lock on this, so it's held for as long as any is going.
const run_lock = ".trial-run"

const time_limit = 30s
const lines_kept = 20
const bytes_kept = 64 << 10
const max_reads = 10

// The shell that runs the script. Its descriptors 10 and up are the script, a pipe that only closes
// when this process lets go of it, and the run's lock.
//
// - The script is read from an open copy of what was checked. A colleague could replace either
//   name, and a save in place could cut the original short during the run.
// - The first job kills what's left unless the run succeeds, even if all of this program is killed.
// - `cat` takes over the output, or a daemon that's left behind would die when it next printed.
const wrapper = """
  \{ read -r _ < /proc/self/fd/11; kill -KILL 0; } > /dev/null 2>&1 &
  [ -r "$PWD/$1" ] && set -- "$PWD/$1"
  /bin/sh -c '. /proc/self/fd/10' "$0" "$1" || exit
  kill -KILL $!
  exec 3< /proc/self/fd/1 > /dev/null 2>&1
  cat <&3 &
  """

pub fn exists(folder: io.Folder) -> Bool { folder.exists(name) }

// Waits for whatever is left of a run that was cut short, for as long as a run may take.
pub fn outlast_last_run(folder: io.Folder) {
  file = folder.open(run_lock) catch io.Error { reason: :missing, .. } { return }
  file.lock(wait: time_limit) catch io.Error { reason: :busy, .. } {}
}

// Returns none if the script has loaded these contents.
pub fn run(folder: io.Folder, contents: [u8]) -> Fault? {
  claim before run_shell(script, _, _) { private_copy returned script }
  claim before private_copy(_, source) { read_if_whole returned source }
  claim before run_shell(_, _, _) { open_if_trusted returned _ }
  claim if result is none { run_shell returned :exited(0) }

  var printed = List<u8>()
  status = {
    script = private_copy(folder, read_if_whole(folder))
    stage(folder, copy_name, contents)
    stage(folder, run_lock, [])
    lock = folder.open(run_lock)
    lock.lock()
    run_shell(script, lock, edit printed)
  } catch e {
    return Fault { reason: "{name} couldn't be run: {e}" }
  }

  // A daemon may have the lock, and isn't to be waited for. The next run replaces what's left here.
  {
    if status is :exited(_) { folder.remove(run_lock, durable: false) }
    folder.remove(copy_name, durable: false)
    folder.remove(script_copy_name, durable: false)
  } catch _ {}

  reason: Text = match status {
    :exited(0) => return none
    :exited(code) => "{name} exited with {code}"
    :killed(signal) => "{name} was killed by signal {signal}"
    :timed_out => "{name} timed out after {time_limit}, and was killed"
    else => "{name} couldn't be run: {status}"
  }

  Fault { reason, printed: last_lines(printed) }
}

fn stage(folder: io.Folder, at: Str, contents: [u8]) {
  // The mode only counts if an editor has just moved the configuration aside.
  folder.remove(at, durable: false)
  folder.stage(config.file_name, contents, at: at, mode: 0o600, durable: false)
}

fn private_copy(folder: io.Folder, source: [u8]) -> io.File {
  folder.remove(script_copy_name, durable: false)
  written = folder.create_new(script_copy_name, none, mode: 0o600)
  written.add(source)

  // All that the script starts inherits this, and mustn't be able to write it.
  file = folder.open(script_copy_name)
  if not file.stat().is_same_file(written.stat()) { fail file.error(:changed) }
  file
}

type Untrusted = not_a_plain_file | someone_elses | writable_by_others

Untrusted is Shown {
  fn text(self) -> LogLine {
    match self {
      :not_a_plain_file => "it isn't a plain file"
      :someone_elses => "it isn't owned by root or by the user who would run it"
      :writable_by_others => "it's writable by others than its owner"
    }
  }
}

type BeingWritten {}

BeingWritten is Shown {
  fn text(self) -> LogLine { "a program is still writing it" }
}

// A script that has just been replaced is read again, so that doesn't cost anyone a trial.
fn read_if_whole(folder: io.Folder) -> List<u8> {
  claim if succeeds {
    open_if_trusted returned _ and still.is_whole(_, _, result) returned true
  }

  for _ in 0..max_reads {
    source = open_if_trusted(folder).read_all() catch io.Error { reason: :changed, .. } { continue }
    if still.is_whole(folder, name, source) { return source }
    if folder.is_open_for_writing(name) == true { break }
  }

  fail BeingWritten {}
}

fn open_if_trusted(folder: io.Folder) -> io.File {
  script = folder.open(name) catch io.Error { reason: :link | :is_folder | :not_file, .. } {
    fail Untrusted.not_a_plain_file
  }

  details = file_details.metadata_of(script)
  if details.user != 0 and details.user != Process.user() { fail Untrusted.someone_elses }
  if details.mode & 0o022 != 0 { fail Untrusted.writable_by_others }
  script
}

fn run_shell(script: io.File, lock: io.File, edit printed: List<u8>) -> exec.ExitStatus {
  :ok(lifeline, _held) = Exec.pipe() else fail script.error(:other)
  (source, locked) = (descriptor(script), descriptor(lock))
  options = exec.Start {
    error: :same_as_output,
    group: :tree_until_exit,
    extra_fds: [source.id(), lifeline.id(), locked.id()],
    first_extra_fd: 10,
  }

  ended = exec.run_streaming(
    exec.any_program("/bin/sh", ["-c", wrapper, name, copy_name]),
    options,
    timeout: time_limit,
    stop: exec.StopOptions { signal: :kill, read_after: 200ms },
    on_output: chunk => {
      printed.extend(chunk)
      printed.remove_range(0, max(printed.size - bytes_kept, 0))
    },
  ) catch e {
    e.result
  }

  ended.status
}

fn descriptor(file: io.File) -> net.Conn {
  match Exec.from_file(file.handle, 0) {
    :ok(conn) => conn
    :failed(reason) => fail file.error(reason)
  }
}

fn last_lines(printed: [u8]) -> List<Text> {
  printed.utf8_lossy().lines().last_items(lines_kept).map(line => copy line)
}
