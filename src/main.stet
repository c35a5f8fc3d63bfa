// The command line. README.md describes the commands.
import cli
import io
import settings
import sockets
import ./drives { AbsentDrive, Setup }
import ./library { Library }
import ./policy { Policy }
import ./requests { FileSize }
import ./roster { Refusal, Roster }
import ./scheduler { Scheduler }
import ./spool { Spool }
import ./strikes { Strikes }
import ./worker

// These are the only ways to remove a record or any other file, and each claims what it may remove.
claim never uses io.remove except [
  Spool.land,
  Spool.confirm_landed,
  Spool.report,
  Spool.discard_partial,
  Spool.forget_tape,
  Spool.clear_notice,
  Spool.put_back_report,
]

claim never uses io.rename_new except [Spool.land]
claim never uses io.remove_tree except [Spool.take_over, Spool.cancel]
claim never uses Spool.land except [worker.Worker.finish]
claim never uses Spool.confirm_landed except [worker.Worker.admit]
claim never uses Spool.report except [worker.Worker.finish, worker.Worker.admit]

// Only the end of a job changes a record, so a held request's stays as it is.
claim never uses Spool.update_record except [worker.Worker.finish]

// Anywhere else, this could replace whatever someone has put in files/.
claim never uses io.rename except [Spool.cancel, Spool.save_report]

// Only the command cancels a request, and the worker just follows it.
claim never uses Spool.put_back_report except [Spool.cancel]
claim never uses Spool.cancel except [cancel_line]
claim never uses Scheduler.cancel except [worker.Worker.follow_cancellations]
claim never uses Spool.clear_notice except [worker.Worker.follow_cancellations]

// Only ask makes a request.
claim never uses Spool.submit except [submit_line]

// Only a count of the files can free space.
claim never uses Scheduler.set_landed except [worker.Worker.scan]

// Only the operator's command puts a drive up, and the worker just follows it.
claim never uses Roster.put_up except [put_up]
claim never uses Scheduler.put_up except [worker.Worker.follow_switches]
claim never uses worker.Worker.follow_switches except [worker.Worker.follow]

// Recalls files from a library of tapes.
type Command =
  | ask(folder: cli.File, file: cli.File?)  // request files, by lines of CARTRIDGE POSITION SIZE
  | cancel(folder: cli.File, file: cli.File?)  // take requests back, by their names
  | work(folder: cli.File, Work)  // serve the requests, until a signal asks for a drain
  | drives(folder: cli.File)  // list the drives, as NAME STATE CARTRIDGE
  | down(folder: cli.File, drive: Text)  // take a drive out of service
  | up(folder: cli.File, drive: Text)  // put it back
  | emptied(folder: cli.File, drive: Text)  // say that its cartridge was taken out by hand

Command is cli.Cli

data Work {
  library: cli.Setting,      // the program that loads, reads and unloads
  drives: Drives,            // a drive, and the label endings that it reads, as in d1=L7,L8
  space: Space,              // the disk space for landed files, as in 500G
  overdue: Span = 4h,        // the wait after which a cartridge goes first
  change_time: Span = 3m,    // about how long a change of tapes takes
  rewind_time: Span = 1m,    // about how long winding back takes
  move_timeout: Span = 15m,  // the time limit for a load or an unload
  read_timeout: Span = 6h,   // the time limit for reading one file
  down_after: Size = 3,      // the strikes at which a drive goes down by itself, or 0 for never
  until_done: Bool,          // drain once no request is waiting
}

Work is cli.Cli {
  library as "--library PROGRAM"
  drives as "--drive NAME=KINDS"
  space as "--space SIZE"
}

type Drives = List<Setup>
  where not it.is_empty(), "is needed at least once",
    Set.of(it.map(drive => drive.name)).size == it.size, "names a drive twice"

type Span = Duration where it > 0s, "has to be more than 0s"

data Space { bytes: FileSize }

Space is Shown {
  fn text(self) -> Text { "{@bytes}" }
}

Space is FromText {
  misfit = "must be a size, such as 500G"

  fn read(text: Str) -> Space? {
    Space { bytes: try FileSize.of(try settings.SizeBase.decimal.parse_size(text)) }
  }
}

// `handle` returns the reason if it refuses a line, which doesn't stop the others.
fn handle_lines(take input: io.Reader, handle: fn([u8]) -> LogLine? fails io.Error) -> u8 {
  var line_number = 0, exit_code: u8 = 0
  input.each_line(line => {
    line_number += 1
    if not line.trim().is_empty() and handle(line) is some(refusal) {
      exit_code = io.report(1, "recall: line {line_number}: {refusal}")
    }
  })

  exit_code
}

// Prints each request's name once it's on record.
fn ask(folder: Path, file: Path?) -> u8 {
  input = io.reader_or_stdin(file)
  records = Spool.open(folder)
  handle_lines(input, line => submit_line(records, line))
}

// Returns the reason if the line is refused.
fn submit_line(records: Spool, line: [u8]) -> LogLine? {
  request = requests.parse(line, Clock.now()) catch e { return e.message }
  records.submit(request) catch e {
    match e {
      spool.OtherSize(other) => return "that file is already waiting, with a size of {other.size}"
      spool.UnreadableRecord(_) => return "that file already has a record, which can't be read"
      io.Error(failure) => fail failure
    }
  }

  io.write_stdout("{request.name()}\n")
  none
}

fn cancel(records: Spool, file: Path?) -> u8 {
  handle_lines(io.reader_or_stdin(file), line => cancel_line(records, line))
}

// Returns the reason if the line is refused.
fn cancel_line(records: Spool, line: [u8]) -> LogLine? {
  claim before io.write_stdout(_) { Spool.cancel returned true }

  name = line.trim().utf8_lossy()
  if requests.parse_name(name) is none { return "expected a name, such as PH0001L8.12" }
  if not records.cancel(name) { return "that file is not waiting" }
  io.write_stdout("{name}\n")
  none
}

fn list_drives(records: Spool) -> u8 {
  for listing in records.list_drives() {
    io.write_stdout("{listing.drive} {listing.status.name} {listing.cartridge else "-"}\n")
  }

  0
}

fn take_down(records: Spool, drive: Text) -> u8 {
  claim before io.write_stdout(_) { Spool.note_down(drive: drive) returned _ }

  if not records.roster().started.has(drive) { fail Refusal.not_started }
  records.note_down(drive)
  io.write_stdout("{drive} is down\n")
  0
}

fn put_up(records: Spool, drive: Text) -> u8 {
  claim before io.write_stdout(_) { Spool.note_up(drive: drive) returned _ }

  if not records.roster().started.has(drive) { fail Refusal.not_started }
  records.note_up(drive)
  io.write_stdout("{drive} is up\n")
  0
}

fn note_emptied(records: Spool, drive: Text) -> u8 {
  claim before io.write_stdout(_) { Spool.note_emptied(drive: drive) returned _ }

  records.note_emptied(drive)
  io.write_stdout("{drive} is empty\n")
  0
}

fn work(folder: Path, options: Work) -> u8 {
  claim if succeeds { (result == 0) == (worker.run returned true) }

  records = Spool.open(folder)
  _lock = records.take_over() catch io.Error { reason: :busy, .. } {
    return io.report(1, "recall: another worker is using {folder.display()}")
  }

  _drives_lock = records.take_over_drives()
  at_start = records.note_start(options.drives.map(drive => drive.name))

  robot = Library {
    program: options.library.setting(),
    move_timeout: options.move_timeout,
    read_timeout: options.read_timeout,
  }

  rules = Policy {
    overdue_after: options.overdue,
    change_time: options.change_time,
    rewind_time: options.rewind_time,
  }

  var plan = Scheduler.new(options.drives, rules, options.space.bytes)
  tapes = records.tapes_left()
  for index, drive in options.drives {
    if tapes.get(drive.name) is some(cartridge) { plan.remember_tape(index, cartridge) }
  }

  for name, cartridge in tapes {
    if not at_start.started.has(name) { plan.remember_absent(AbsentDrive { name, cartridge }) }
  }

  tallies = Strikes.new(options.drives.size, options.down_after)
  is_clean = sockets.receive_signals([:term, :int, :hup], signals => {
    worker.run(records, robot, plan, at_start, tallies, options.until_done, signals)
  })

  if is_clean { 0 } else { 1 }
}

fn main() -> u8 {
  // The worker exits with 0 only after a clean drain.
  claim if result == 0 and work called { work returned 0 }

  command = cli.read<Command>("recall") catch e { return cli.report(e) }
  match command {
    :ask(folder, file) => ask(folder.path(), file?.path())
    :cancel(folder, file) => cancel(Spool.at(folder.path()), file?.path())
    :work(folder, options) => work(folder.path(), options)
    :drives(folder) => list_drives(Spool.at(folder.path()))
    :down(folder, drive) => take_down(Spool.at(folder.path()), drive)
    :up(folder, drive) => put_up(Spool.at(folder.path()), drive)
    :emptied(folder, drive) => note_emptied(Spool.at(folder.path()), drive)
  } catch e {
    io.report(1, "recall: {e}")
  }
}
