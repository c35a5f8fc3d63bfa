// A pretend library that keeps track of its tapes, and fails the test if it's given a job that
// real hardware couldn't do. A move takes 2 s, and a read 4 s.
import io
import tasks
import server/scenarios { wait }
import ../../main
import ./folder { contents_of }

pub shared port Hardware = Tapes { begin, end, break_job, take_out, jobs, loaded, most_at_once }

pub type Tapes {
  in_drive: Map<Text, Text> = Map(),
  broken: Map<Text, u8> = Map(),  // The exit codes of the jobs that fail.
  begun: List<Text> = [],
  running: Map<Text, Text> = Map(),  // Each busy drive's verb.
  most_reads: Int = 0,
  most_moves: Int = 0,
}

pub fn Tapes.new() -> Tapes { Tapes {} }

fn Tapes.break_job(edit self, job: Str, exit_code: u8) { @broken[job] = exit_code }
fn Tapes.take_out(edit self, drive: Str) { @in_drive.swap_remove(drive) }
fn Tapes.jobs(self) -> List<Text> { @begun }
fn Tapes.loaded(self) -> List<Text> { @in_drive.values() }
fn Tapes.most_at_once(self) -> (Int, Int) { (@most_reads, @most_moves) }

fn Tapes.begin(edit self, words: [Text]) {
  @begun.push(words.join(" "))
  @running[words[1]] = words[0]
  @most_reads = max(@most_reads, @running.count((_, verb) => verb == "read"))
  @most_moves = max(@most_moves, @running.count((_, verb) => verb != "read"))
}

// Returns the job's exit code.
fn Tapes.end(edit self, words: [Text]) -> u8 {
  @running.swap_remove(words[1])
  if @broken.get(words.join(" ")) is some(exit_code) and exit_code != 0 { return exit_code }
  match words {
    ["load", drive, cartridge] => {
      expect not @in_drive.has(drive) and not @in_drive.values().has(cartridge)
      @in_drive[drive] = cartridge
    }
    ["read", drive, cartridge, _] => expect @in_drive.get(drive) == cartridge
    ["unload", drive] => @in_drive.swap_remove(drive)
    else => panic("the worker asks for nothing else")
  }

  0
}

fn robot() -> u8 {
  words: List<Text> = Env.args().map(word => "{word}")
  contents = if words is ["read", _, tape, position] {
    contents_of("{tape}.{position}")
  } else {
    ""
  }

  Hardware.begin(words)
  for half in contents.bytes.chunks(5) {
    io.write_stdout(half) catch _ { return 1 }
    _ = tasks.sleep(1s)
  }

  if tasks.sleep(2s) is not :woke { return 1 }
  exit_code = Hardware.end(words)
  if exit_code != 0 { io.print_error("clunk") }
  exit_code
}

// Runs the scene on a simulated machine that has the real main, and this library as "robot".
pub fn with_library(scene: fn()) {
  scenarios.run(main.main, autostart: false, other_programs: _ => robot(), scene)
}

pub fn has_begun(job: Str) -> Bool { Hardware.jobs().has(job) }
pub fn reads() -> List<Text> { Hardware.jobs().filter(job => job.starts_with("read")) }
pub fn jobs_of(drive: Str) -> List<Text> { Hardware.jobs().filter(job => job.contains(drive)) }

// Returns just as the job begins, which `becomes_true` is too coarse for.
pub fn wait_for(job: Str) {
  for _ in 0..2000 {
    if has_begun(job) { return }
    wait(10ms)
  }

  panic("the job begins")
}
