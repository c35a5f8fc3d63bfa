// What a drive's task does with a job: it gets the disk ready, checks that the job is still wanted,
// and runs the library's program. It changes no record, and sees nothing of the worker's state.
import io
import ./drives { Setup }
import ./library { Library }
import ./logging { log }
import ./requests { Label, Request, Stint }
import ./scheduler { Job, Outcome }
import ./spool { Spool }

// For how long a look for cancellations and down drives is good enough to begin a job.
pub const look_lifetime = 500ms

// A job, with the look that it was chosen after.
pub data Order {
  job: Job,
  looked_at: MonotonicTime,
  stint_at_look: Stint,  // If the drive's stint is another by now, the job is no longer wanted.
}

pub data Ended {
  job: Job,
  outcome: Outcome,
  stint_at_failure: Stint?,  // It's none if the job didn't fail, or the roster couldn't be read.
}

pub fn carry_out(records: Spool, robot: Library, drive: Setup, order: Order) -> Ended {
  outcome = perform(records, robot, drive, order)
  stint_at_failure = if outcome is :failed(_) { stint_now(records, drive) } else { none }
  Ended { job: order.job, outcome, stint_at_failure }
}

// The coordinator may be busy until after a repair, so it can't tell when a job failed. If the
// roster can't be read, it stops the worker at its next look.
fn stint_now(records: Spool, drive: Setup) -> Stint? {
  records.roster().stint_of(drive.name) catch _ { none }
}

fn perform(records: Spool, robot: Library, drive: Setup, order: Order) -> Outcome {
  claim before Library.read(_, _, wanted, _) { Spool.reserve(request: wanted) returned _ }
  claim before Library.load(_, name, label) {
    Spool.note_tape(drive: name, cartridge: label) returned _
  }

  // The last check comes after the disk has been made ready, which can take any time.
  claim before Library.load(_, _, _) {
    after Spool.note_tape(_, _, _) returned _ { is_wanted(order: order) returned true }
  }

  claim before Library.read(_, _, _, _) {
    after Spool.reserve(_, _) returned _ { is_wanted(order: order) returned true }
  }

  // A read or an unload is done only if the library said so.
  claim if order.job.action is :read(wanted) and result is :done {
    read_to_disk(request: wanted) returned :done
  }

  claim if order.job.action is :unload and result is :done {
    Library.unload(drive: drive.name) returned :done
  }

  match order.job.action {
    :load(cartridge) => load(records, robot, drive, order, cartridge)
    :unload => unload(records, robot, drive)
    :read(request) => read_to_disk(records, robot, drive, order, request)
  } catch e {
    // A disk may get more room, but its limit for one file stays.
    if order.job.action is :read(_) and e.reason is :too_large {
      :failed("the disk can't hold a file that large")
    } else {
      :unavailable("the disk failed: {e.unquoted()}")
    }
  }
}

// Looks again if the job has been slow to get this far. What can't be read counts as gone.
fn is_wanted(records: Spool, drive: Setup, order: Order) -> Bool {
  since_look = Clock.monotonic() - order.looked_at
  if since_look <= look_lifetime { return true }

  {
    is_on_record = match order.job.action {
      :load(cartridge) => records.has_record_on(cartridge)
      :read(request) => {
        // A record that was made since the look is a new request's.
        age = Clock.now() - records.read_record(request.name()).asked_at
        age < 0s or age >= since_look
      }
      :unload => true
    }

    latest = records.roster()
    is_on_record
      and not latest.down.has(drive.name)
      and latest.stint_of(drive.name) == order.stint_at_look
  } catch _ {
    false
  }
}

fn load(records: Spool, robot: Library, drive: Setup, order: Order, cartridge: Label) -> Outcome {
  records.note_tape(drive.name, cartridge)
  outcome: Outcome = if is_wanted(records, drive, order) {
    robot.load(drive.name, cartridge)
  } else {
    :called_off
  }

  if outcome is :unavailable(_) | :called_off { forget_tape(records, drive) }
  outcome
}

fn unload(records: Spool, robot: Library, drive: Setup) -> Outcome {
  outcome = robot.unload(drive.name)
  if outcome is :done { forget_tape(records, drive) }
  outcome
}

// A failing disk mustn't make an empty drive look stuck. A note that's left behind only makes its
// cartridge wait for this drive's first unload of the next run.
fn forget_tape(records: Spool, drive: Setup) {
  records.forget_tape(drive.name) catch e { log("{drive.name}: its note stays: {e.unquoted()}") }
}

fn read_to_disk(
  records: Spool,
  robot: Library,
  drive: Setup,
  order: Order,
  request: Request,
) -> Outcome {
  claim if succeeds and result is :done {
    Library.read(request: request) returned :done and io.File.sync returned _
  }

  file = records.reserve(request)
  if not is_wanted(records, drive, order) { return :called_off }
  outcome = robot.read(drive.name, request, file)

  // Landing would sync it too, but would hold up the other drives' next jobs meanwhile.
  if outcome is :done { file.sync() }
  file.close()
  outcome
}
