// The hardware, which is reached through the operator's program. README.md says what that has to
// do.
import exec { any_argument }
import io
import system
import ./requests { Label, Request }
import ./scheduler { Outcome }

pub data Library { program: Setting, move_timeout: Duration, read_timeout: Duration }

// EX_TEMPFAIL, of sysexits.h.
const try_later = 75

// In a group of its own, the program doesn't get the Ctrl-C that asks for a drain. Whatever it
// starts ends with it, so nothing is still using a drive when the next job begins.
fn start_options() -> exec.Start { exec.Start { group: :tree(0s) } }

pub fn Library.load(self, drive: Str, cartridge: Label) -> Outcome {
  @move("{@program} load {any_argument(drive)} {any_argument(cartridge)}")
}

pub fn Library.unload(self, drive: Str) -> Outcome {
  claim last outcome_of returned said and said == result

  @move("{@program} unload {any_argument(drive)}")
}

fn Library.move(self, command: Command) -> Outcome {
  result = exec.run_streaming(command, start_options(), @move_timeout, on_output: _ => {}) catch e {
    e.result
  }

  outcome_of(result)
}

type TooLong {}

// Copies the file from tape, and never writes past the request's size.
pub fn Library.read(self, drive: Str, request: Request, into: io.File) -> Outcome {
  claim if succeeds and result is :done { last outcome_of returned :done }

  command: Command =
    "{@program} read {any_argument(drive)} {any_argument(request.cartridge)} {request.position}"
  var written = 0
  result = exec.run_streaming(command, start_options(), @read_timeout, on_output: chunk => {
    if chunk.size > request.size - written { fail TooLong {} }
    into.write_at(written, chunk)
    written += chunk.size
  }) catch e {
    match e {
      TooLong(_) => return :failed("the file has more than {request.size} bytes")
      io.Error(failure) => fail failure
      exec.RunError(failure) => failure.result
    }
  }

  outcome = outcome_of(result)
  if outcome is :done and written != request.size {
    return :failed("the file has {written} bytes, not {request.size}")
  }

  outcome
}

fn outcome_of(run: exec.RunResult) -> Outcome {
  claim (result is :done) == (run.status is :exited(0))

  last_line = run.error.trim().split('\n').last()?.utf8_lossy() else ""
  said = if last_line.is_empty() { "" } else { ": {last_line}" }
  match run.status {
    :exited(0) => :done
    :exited(code) if code == try_later => :unavailable("exit code {code}{said}")
    :exited(code) => :failed("exit code {code}{said}")
    :killed(signal) => :failed("killed by signal {signal}{said}")
    :timed_out => :failed("it took too long{said}")
    :too_large | :canceled => :unavailable("the library's program was stopped")
    :needs_terminal => :unavailable("the library's program needs a terminal")
    :not_runnable => :unavailable("the library's program can't be run")
    :failed(cause) => :unavailable("the library's program can't be started: {cause}")
  }
}
