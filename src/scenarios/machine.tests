// The tests in this folder run the real main on a simulated machine. These helpers set that up, and
// act as the engineers and editors who use it.
import io
import sim
import server/scenarios { HostProcess, main_host, read_file, run_command, write_file }
import ../main as program

pub const boot_id = "/proc/sys/kernel/random/boot_id"

// The configuration that `in_folder` begins with.
pub const original = "# backbone\nmtu = 1500\nimport = OLD\n"

// A trial of that, and the file while it's on trial and once it's confirmed.
pub const start_trial = "start --for 20s 'mtu = 9000' 'no import'"
pub const on_trial = "# backbone\nmtu = 9000\n# removed on trial: import = OLD\n"
pub const confirmed = "# backbone\nmtu = 9000\n"

// `launch` stands in for each program that a command starts, and is given its name.
pub fn on_machine(files: [(Str, [u8])], launch: concurrent fn(Str) -> u8, scene: fn()) {
  boot: [(Str, [u8])] = [(boot_id, "first\n")]
  scenarios.run(
    program.main,
    autostart: false,
    settings: ["USER=ann"],
    files: files + boot,
    other_programs: launch,
    scene,
  )
}

// Plays the scene in a folder that has no script.
pub fn in_folder(scene: fn()) {
  on_machine([("config", original)], _ => program.main(), scene)
}

// Runs a command that has to succeed, and returns what it prints.
pub fn succeed(arguments: Str) -> Text {
  result = run_command(arguments)
  expect result.exit_code == 0 and result.stderr == ""
  result.stdout
}

// The line that sums up each rollback in a command's output, without its date.
pub fn summaries(output: Str) -> List<Text> {
  output.lines().filter_map(line => copy try (try line.strip_prefix("Undone at ")).cut_text(": ").1)
}

// Kills the command just before that file operation, counted from now. Returns false if it ended
// first.
pub fn kill_at(command: HostProcess, operation: Int) -> Bool {
  (_, killed) = sim.pause_at_file_operation(
    operation,
    1m,
    () => command.wait_for_exit(1m),
    _ => command.signal(:kill),
  )

  killed is not none
}

// The test runs once for each file operation that the command can be killed at. `limit` has to be
// past the last.
pub fn kill_at_each_operation(command: HostProcess, limit: Int) {
  operation = each(1..=limit)
  is_killed = kill_at(command, operation)
  if operation == 1 { expect command.exit_code() == 137 }
  if operation == limit { expect not is_killed }  // So no operation was left out.
}

pub fn append(text: Str) { write_file("config", "{read_file("config") else ""}{text}") }

// Opens the file as `cat >> config` does. It's closed when it's dropped.
pub fn open_writer(file: Str = "config") -> io.File {
  main_host().run_function(() => io.open_to_write("./{file}"))
}

pub fn type_into(writer: io.File, text: Str) { main_host().run_function(() => writer.add(text)) }

// Begins to write the file afresh, as `generate > config` does, and stalls.
pub fn stall_after(text: Str, file: Str = "config") -> io.File {
  main_host().run_function(() => {
    writer = io.open_to_write("./{file}")
    writer.resize(0)
    writer.add(text)
    writer
  })
}

// Someone who's partway through an edit by hand, until this is dropped.
pub type Editor = writing(io.File) | locking(io.Lock)

// Locks the folder as `flock . vi config` does.
pub fn lock_folder() -> Editor { :locking(main_host().run_function(() => io.lock("./"))) }

pub fn each_editor() -> Editor {
  if each(true, false) { :writing(open_writer()) } else { lock_folder() }
}

// Runs a command during an edit that takes 4 s more.
pub fn run_after_editor(arguments: Str) -> Int? {
  editor = each_editor()
  command = scenarios.start_command(arguments)
  scenarios.wait(4s)
  expect command.exit_code() is none
  _ = take editor
  command.wait_for_exit(1s)
}
