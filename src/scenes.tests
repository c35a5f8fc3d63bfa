// Runs the real main on a simulated machine, with a fake library as its program.
import io
import tasks
import server/scenarios {
  HostProcess, becomes_true, read_file, remove_file, run_command, start_command, wait,
}
import ./main

shared port Hardware = Tapes { begin, end, break_job, jobs, loaded, most_at_once }

type Tapes {
  in_drive: Map<Text, Text> = Map(),
  broken: Map<Text, u8> = Map(),  // The exit codes of the jobs that fail.
  begun: List<Text> = [],
  running: Map<Text, Text> = Map(),  // Each busy drive's verb.
  most_reads: Int = 0,
  most_moves: Int = 0,
}

fn Tapes.break_job(edit self, job: Str, exit_code: u8) { @broken[job] = exit_code }
fn Tapes.jobs(self) -> List<Text> { @begun }
fn Tapes.loaded(self) -> List<Text> { @in_drive.values() }
fn Tapes.most_at_once(self) -> (Int, Int) { (@most_reads, @most_moves) }

fn Tapes.begin(edit self, words: [Text]) {
  @begun.push(words.join(" "))
  @running[words[1]] = words[0]
  @most_reads = max(@most_reads, @running.count((_, verb) => verb == "read"))
  @most_moves = max(@most_moves, @running.count((_, verb) => verb != "read"))
}

// Returns the job's exit code.
fn Tapes.end(edit self, words: [Text]) -> u8 {
  @running.swap_remove(words[1])
  if @broken.get(words.join(" ")) is some(exit_code) and exit_code != 0 { return exit_code }
  match words {
    ["load", drive, cartridge] => {
      expect not @in_drive.has(drive) and not @in_drive.values().has(cartridge)
      @in_drive[drive] = cartridge
    }
    ["read", drive, cartridge, _] => expect @in_drive.get(drive) == cartridge
    ["unload", drive] => @in_drive.swap_remove(drive)
    else => panic("the worker asks for nothing else")
  }

  0
}

// Each file has ten bytes, which say where it came from. A move takes 2 s, and a read 4 s.
fn contents_of(name: Str) -> Text { name.pad_end(10, '-') }

fn robot() -> u8 {
  words: List<Text> = Env.args().map(word => "{word}")
  contents = if words is ["read", _, tape, position] {
    contents_of("{tape}.{position}")
  } else {
    ""
  }

  Hardware.begin(words)
  for half in contents.bytes.chunks(5) {
    io.write_stdout(half) catch _ { return 1 }
    _ = tasks.sleep(1s)
  }

  if tasks.sleep(2s) is not :woke { return 1 }
  exit_code = Hardware.end(words)
  if exit_code != 0 { io.print_error("clunk") }
  exit_code
}

with Hardware = Tapes {}

fn with_library(scene: fn()) {
  scenarios.run(main.main, autostart: false, other_programs: _ => robot(), scene)
}

const work =
  "work spool --library robot --drive d1=L8 --drive d2=L7,L8" + " --change-time 4s --rewind-time 2s"

fn start_worker(space: Int = 1000) -> HostProcess { start_command("{work} --space {space}") }

fn finish_work() -> Int { run_command("{work} --space 1000 --until-done").exit_code }

fn ask_for(names: [Str]) {
  lines = names.map(name => "{name.replace(".", " ")} 10").join("\n")
  expect run_command("ask spool", input: lines).exit_code == 0
}

fn is_waiting(name: Str) -> Bool { read_file("spool/waiting/{name}") is not none }
fn has_landed(name: Str) -> Bool { read_file("spool/files/{name}") == contents_of(name) }
fn has_begun(job: Str) -> Bool { Hardware.jobs().has(job) }
fn reads() -> List<Text> { Hardware.jobs().filter(job => job.starts_with("read")) }

test "two drives read at once, each in position order, and share one arm" with scenarios {
  with_library(() => {
    names: [Str] = ["AL8.10", "AL8.9", "BL7.2", "BL7.1", "CL8.1"]
    ask_for(names)
    expect finish_work() == 0
    expect names.all(name => has_landed(name) and not is_waiting(name))
    expect reads().filter(job => job.contains("AL8")) == ["read d1 AL8 9", "read d1 AL8 10"]
    expect Hardware.most_at_once() == (2, 1) and Hardware.loaded().is_empty()
  })
}

test "requests from several people during a pass are picked up if they lie ahead" with scenarios {
  with_library(() => {
    _worker = start_worker()
    ask_for(["AL8.5"])
    expect becomes_true(20s, () => has_begun("read d1 AL8 5"))
    tasks.each_index(4, person => ask_for(["AL8.{[9, 2, 7, 7][person]}"]))
    expect becomes_true(30s, () => has_landed("AL8.2"))
    expect reads() == ["read d1 AL8 5", "read d1 AL8 7", "read d1 AL8 9", "read d1 AL8 2"]
  })
}

test "reads wait for disk space, and go on when a file is taken away" with scenarios {
  with_library(() => {
    ask_for(["AL8.1", "AL8.2", "AL8.3"])
    worker = start_worker(space: 29)
    wait(30s)
    expect reads().size == 2 and worker.stderr().count("is waiting for disk space") == 1
    remove_file("spool/files/AL8.1")
    expect becomes_true(10s, () => has_landed("AL8.3"))
  })
}

test "a signal drains the worker, and the next run reads the rest" with scenarios {
  with_library(() => {
    ask_for(["AL8.1", "AL8.2"])
    worker = start_worker()
    expect becomes_true(20s, () => has_begun("read d1 AL8 1"))
    worker.signal(each(:term, :int, :hup))
    ask_for(["BL7.1"])
    expect worker.wait_for_exit(20s) == 0 and Hardware.loaded().is_empty()
    expect has_landed("AL8.1") and is_waiting("AL8.2") and is_waiting("BL7.1")
    expect finish_work() == 0 and reads().size == 3
  })
}
