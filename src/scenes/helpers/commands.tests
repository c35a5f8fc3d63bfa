// The commands, as scenes run them.
import io
import server/scenarios { CommandResult, HostProcess, read_file, run_command, start_command }

// These two take any lines, and leave it to the scene to check the answer.
pub fn run_ask(lines: Str) -> CommandResult { run_command("ask spool", input: lines) }
pub fn run_cancel(lines: Str) -> CommandResult { run_command("cancel spool", input: lines) }

// Asks for files of ten bytes, as the tapes of `with_library` have.
pub fn ask_for(names: [Str]) {
  lines = names.map(name => "{name.replace(".", " ")} 10").join("\n")
  expect run_ask(lines).exit_code == 0
}

pub fn cancel(names: [Str]) { expect run_cancel(names.join("\n")).exit_code == 0 }

pub fn operator(verb: Str, drive: Str) { expect run_command("{verb} spool {drive}").exit_code == 0 }

pub fn repair(drive: Str) {
  for verb in ["down", "up"] { operator(verb, drive) }
}

pub fn listed() -> Text { run_command("drives spool").stdout }

pub fn says(command: Str, output: Str) -> Bool {
  run_command(command) == CommandResult { stdout: output }
}

fn whole_disk() -> List<(Text, Text?)> {
  io.walk(".", _ => true).map(entry => (entry.name, read_file(entry.name)))
}

pub fn is_refused(command: Str) -> Bool {
  before = whole_disk()
  result = run_command(command)
  result.exit_code == 1 and result.stdout == "" and whole_disk() == before
}

// This and the next two are for `with_library`.
pub const work =
  "work spool --library robot --drive d1=L8 --drive d2=L7,L8" + " --change-time 4s --rewind-time 2s"

pub fn start_worker(space: Int = 1000) -> HostProcess { start_command("{work} --space {space}") }

pub fn finish_work() -> Int { run_command("{work} --space 1000 --until-done").exit_code }

// This and the next two are for the quick libraries, such as that of `with_echo`.
pub const two_drives = "--space 1G --drive d1=L8 --drive d2=L8"

pub fn expect_run(options: Str, exit_code: Int, logged: Str) {
  result = run_command(
    "work spool --library echo --change-time 10ms --rewind-time 10ms --until-done {options}"
  )

  expect result.exit_code == exit_code and result.stdout == "" and result.stderr.count(logged) == 1
}

pub fn start_with(drives: Str) {
  expect run_command("work spool --library echo --space 1G --until-done {drives}").exit_code == 0
}

pub fn holds_logged(worker: HostProcess) -> List<Text> {
  worker.stderr().lines().filter(line => line.contains(" is held: ")).map(line => copy line)
}
