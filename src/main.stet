// The command line. README.md describes the commands.
import cli
import io
import json
import ./requests
import ./spool { Spool }

// Recalls files from a library of tapes.
type Command =
  | ask(folder: cli.File, file: cli.File?)  // request files, by lines of CARTRIDGE POSITION SIZE

Command is cli.Cli

// Prints each request's name once it's on record. A line that's refused doesn't stop the others.
fn ask(folder: Path, file: Path?) -> u8 {
  input = io.reader_or_stdin(file)
  records = Spool.open(folder)
  var line_number = 0, exit_code: u8 = 0
  input.each_line(line => {
    line_number += 1
    if not line.trim().is_empty() and submit_line(records, line) is some(refusal) {
      exit_code = io.report(1, "recall: line {line_number}: {refusal}")
    }
  })

  exit_code
}

// Returns the reason if the line is refused.
fn submit_line(records: Spool, line: [u8]) -> LogLine? {
  request = requests.parse(line, Clock.now()) catch e { return e.message }
  records.submit(request) catch e {
    match e {
      spool.OtherSize(other) => return "that file is already waiting, with a size of {other.size}"
      json.Error(_) => return "that file already has a record, which is damaged"
      io.Error(failure) => fail failure
    }
  }

  io.write_stdout("{request.name()}\n")
  none
}

fn main() -> u8 {
  command = cli.read<Command>("recall") catch e { return cli.report(e) }
  match command {
    :ask(folder, file) => ask(folder.path(), file?.path())
  } catch e {
    io.report(1, "recall: {e}")
  }
}
