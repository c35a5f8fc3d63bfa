// The event loop. One task, the coordinator, owns the scheduler and the spool's records. It hands
// jobs to a task for each drive (drive_task.stet), so that the drives and the arm all work at once.
part worker/intake, worker/repairs, worker/results

import io
import queue
import sockets
import tasks
import ./drive_task { Ended, Order, look_lifetime }
import ./drives { Drive }
import ./library { Library }
import ./logging { log }
import ./requests { Request }
import ./roster { Roster }
import ./scheduler { Job, Scheduler, Verdict }
import ./spool { Spool }
import ./standings { RuledOut, Standing }
import ./strikes { Strikes }

// The longest wait between two looks for cancellations and changes to the drives.
const look_interval = 1s

shared port Jobs = queue.Queue<Order> { handle }
shared port Endings = queue.Queue<Ended> { handle }

fn jobs(take request: queue.Request<Order>) -> queue.Response<Order> { Jobs.handle(request) }
fn endings(take request: queue.Request<Ended>) -> queue.Response<Ended> { Endings.handle(request) }

type Worker {
  records: Spool,
  plan: Scheduler,
  roster: Roster,  // As it was at the last look.
  strikes: Strikes,
  stops_when_done: Bool,
  next_scan: MonotonicTime,
  standings: Map<Text, Standing> = Map(),  // By the records' names.
  short_of_space: List<Request> = [],      // The reads that have been logged as waiting for space.
  uncounted_folders: Set<Text> = Set(),    // Those that have been logged as private or too deep.
  has_spool_failed: Bool = false,
}

// Works until a signal comes, and then drains. Returns whether the drain was clean.
pub fn run(
  records: Spool,
  robot: Library,
  take plan: Scheduler,
  at_start: Roster,
  take tallies: Strikes,
  stops_when_done: Bool,
  signals: sockets.SignalQueue,
) -> Bool {
  claim before Worker.conclude(ended) { ended.plan.is_drained() }
  claim last Worker.conclude returned is_clean and is_clean == result

  setups = plan.drives.map(drive => drive.setup)
  var worker = Worker {
    records,
    plan,
    roster: at_start,
    strikes: tallies,
    stops_when_done,
    next_scan: Clock.monotonic(),
  }

  // A drive has one job at a time, so neither queue is ever full.
  with Jobs = queue.Queue<Order>.new(setups.size), Endings = queue.Queue<Ended>.new(setups.size) {
    _ = tasks.all(
      () => {
        worker.coordinate(signals)
        queue.close(jobs)
      },
      () => tasks.each_index(setups.size, _ => {
        while queue.pop(jobs) is :ok(order) {
          ended = drive_task.carry_out(records, robot, setups[order.job.drive], order)
          if not queue.try_put(endings, ended) { panic("the queue has room") }
        }
      }),
    )
  }

  worker.conclude()
}

fn Worker.coordinate(edit self, signals: sockets.SignalQueue) {
  claim @plan.is_drained()
  claim before Worker.admit(worker, _) { not worker.plan.is_draining }

  // This can't be left to the first scan, whose count of the files may take a long time.
  @attempt(:once, (edit worker) => worker.inherit())
  @attempt(:once, (edit worker) => worker.follow(worker.roster))
  loop {
    looked_at = @catch_up(signals)
    @start_jobs(looked_at)
    if @plan.is_drained() { return }
    ended = @wait_for_ending(signals) else continue
    @attempt(:once, (edit worker) => worker.finish(ended))
  }
}

// Takes in all that has changed outside, and returns when it looked at the drives and the
// cancellations. A scan can be slow, so it comes first, and what can forbid a job comes after it:
// the drives, the cancellations and last of all a signal. Those three go on in a drain.
fn Worker.catch_up(edit self, signals: sockets.SignalQueue) -> MonotonicTime {
  loop {
    is_scan_due = not @plan.is_draining and Clock.monotonic() >= @next_scan
    if is_scan_due { @attempt(:once, (edit worker) => worker.scan()) }

    looked_at = Clock.monotonic()
    @attempt(:repeated, (edit worker) => worker.review_drives())

    // This has to follow a scan with no cancellation in between, since only a scan finds what has
    // been asked for again. It also has to follow the drives, since an `up` may have made work.
    if is_scan_due and @stops_when_done and not @has_work_left() { @drain() }

    had_notices = @attempt(:repeated, (edit worker) => worker.follow_cancellations()) else false
    if signals.next(wait: 0s) is not none { @drain() }

    // More may have been cancelled, or taken down, during a long list.
    is_out_of_date = had_notices and Clock.monotonic() - looked_at > look_lifetime
    if @plan.is_draining or not is_out_of_date { return looked_at }
  }
}

fn Worker.has_work_left(self) -> Bool { @standings.any((_, standing) => standing is :scheduled) }

// Returns none if a signal comes first, or it's time for another look.
fn Worker.wait_for_ending(edit self, signals: sockets.SignalQueue) -> Ended? {
  // The next scan is also the next look at who is overdue.
  until_scan = if @plan.is_draining { forever } else { max(@next_scan - Clock.monotonic(), 0s) }
  pause = min(until_scan, look_interval)
  (ending, signal) = tasks.race(() => queue.pop(endings), () => signals.next(wait: pause))
  if signal is not none { @drain() }
  if ending is :ok(ended) { ended } else { none }
}

// Whether a step that has failed is run again, at each look of the drain that follows.
type Recurrence = once | repeated

// Runs a step that uses the spool, and returns none if that fails. The worker can't go on without
// its records, but it can still empty the drives.
fn Worker.attempt<T, E: Shown>(
  edit self,
  recurrence: Recurrence,
  step: fn(edit Worker) -> T fails E,
) -> ignorable T? {
  step(edit self) catch e {
    if recurrence is :once or not @has_spool_failed { Log.line("the spool failed: {e}") }
    @has_spool_failed = true
    @drain()
    return none
  }
}

fn Worker.drain(edit self) {
  if not @plan.is_draining { Log.line("draining") }
  @plan.drain()
}

fn Worker.start_jobs(edit self, looked_at: MonotonicTime) {
  while @plan.next_job(Clock.now()) is some(job) {
    log(@describe(job))
    stint_at_look = @roster.stint_of(@plan.drives[job.drive].setup.name)
    if not queue.try_put(jobs, Order { job, looked_at, stint_at_look }) {
      panic("the queue has room")
    }
  }

  @log_waits_for_space()
}

fn Worker.log_waits_for_space(edit self) {
  reads = @plan.next_reads()
  for (drive, request) in reads {
    if not @short_of_space.any(logged => logged.is_same_asking(request)) {
      log("{@describe(Job { drive, action: :read(request) })} is waiting for disk space")
    }
  }

  @short_of_space = reads.map(((_, request)) => request)
}

fn Worker.conclude(self) -> Bool {
  claim result
    == ((every drive in @plan.drives {
      drive.state is :empty
        or (drive.duty is :down
          and not drive.has_disputed_tape
          and drive.state is :to_unload(none) | :stuck(none))
    })
      and not @has_spool_failed
      and (not @stops_when_done
        or every _, standing in @standings { standing is :inherited | :scheduled }))

  stuck = @plan.drives.filter(drive => not drive.counts_as_empty())
  for drive in stuck {
    log("{drive.setup.name} may still hold {drive.state.cartridge() else "a cartridge"}")
  }

  log("stopped")
  has_skipped_work = @stops_when_done and @standings.any((_, standing) => standing.is_skipped())
  stuck.is_empty() and not @has_spool_failed and not has_skipped_work
}

fn Worker.describe(self, job: Job) -> Text {
  drive = @plan.drives[job.drive].setup.name
  match job.action {
    :load(cartridge) => "{drive}: load {cartridge}"
    :read(request) => "{drive}: read {request.name()}"
    :unload => "{drive}: unload"
  }
}
