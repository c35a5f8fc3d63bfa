// Tells a bad drive from a bad tape: a failure counts against a drive only once another has done
// the same job.
import ./requests { FileSize, Label, Position }
import ./scheduler { Action, Job, Outcome }

// The size is part of a read, so that correcting a typo in it counts against no drive.
type Attempt = load(Label) | read(Label, Position, FileSize)

fn attempt_of(action: Action) -> Attempt? {
  match action {
    :load(cartridge) => :load(cartridge)
    :read(request) => :read(request.cartridge, request.position, request.size)
    :unload => none
  }
}

data Tally {
  strikes: Int = 0,
  failures: Map<Attempt, Int> = Map(),  // How many failed jobs have yet to earn a strike.
}

fn Tally.count_success_elsewhere(edit self, attempt: Attempt) {
  edit failed = @failures.get(attempt) else return
  @strikes += 1
  failed -= 1
  if failed == 0 { @failures.swap_remove(attempt) }
}

pub type Strikes { limit: Int, tallies: List<Tally> }

// A limit of 0 is never reached.
pub fn Strikes.new(drive_count: Size, limit: Int) -> Strikes {
  Strikes { limit, tallies: List.filled(drive_count, Tally {}) }
}

pub fn Strikes.count(self, drive: Size) -> Int { @tallies[drive].strikes }

pub fn Strikes.is_out(self, drive: Size) -> Bool { 0 < @limit <= @count(drive) }

pub fn Strikes.wipe(edit self, drive: Size) { @tallies[drive] = Tally {} }

pub fn Strikes.record(edit self, job: Job, outcome: Outcome) {
  require job.drive < @tallies.size
  claim @tallies.size == old @tallies.size

  // A drive's strikes rise only by one, when another does a job that it has failed at.
  claim every drive in 0..@tallies.size {
    was = (old @tallies)[drive]
    @tallies[drive].strikes
      == if outcome is not :done {
        was.strikes
      } else if drive == job.drive {
        if job.action is :read(_) { 0 } else { was.strikes }
      } else {
        was.strikes + Int(attempt_of(job.action) is some(done) and was.failures.has(done))
      }
  }

  attempt = attempt_of(job.action) else return
  match outcome {
    :done => {
      for other in 0..@tallies.size {
        if other != job.drive { @tallies[other].count_success_elsewhere(attempt) }
      }

      if job.action is :read(_) { @wipe(job.drive) }
    }
    :failed(_) => @tallies[job.drive].failures.increment(attempt)
    :unavailable(_) | :called_off => {}
  }
}
