// The event loop. One task owns the scheduler and the spool's records, and hands jobs to a task for
// each drive, so that the drives and the arm all work at once.
part worker/repairs

import io
import queue
import sockets
import tasks
import ./drive_task { Ended, Order, look_lifetime }
import ./drives { Drive }
import ./library { Library }
import ./logging { log }
import ./requests { Request }
import ./roster { Roster }
import ./scheduler { Obstacle, Job, Misfit, Scheduler, Verdict }
import ./spool { Spool }
import ./standings { RuledOut, Standing }
import ./strikes { Strikes }

const roster_interval = 1s

shared port Jobs = queue.Queue<Order> { handle }
shared port Endings = queue.Queue<Ended> { handle }

fn jobs(take request: queue.Request<Order>) -> queue.Response<Order> { Jobs.handle(request) }
fn endings(take request: queue.Request<Ended>) -> queue.Response<Ended> { Endings.handle(request) }

type Worker {
  records: Spool,
  plan: Scheduler,
  roster: Roster,  // As it was at the last look.
  strikes: Strikes,
  stops_when_done: Bool,
  next_scan: MonotonicTime,
  standings: Map<Text, Standing> = Map(),  // By the records' names.
  short_of_space: List<Request> = [],      // The reads that have been logged as waiting for space.
  private_folders: Set<Text> = Set(),      // The folders that have been logged as not counted.
  has_spool_failed: Bool = false,
}

// Works until a signal comes, and then drains. Returns whether the drain was clean.
pub fn run(
  records: Spool,
  robot: Library,
  take plan: Scheduler,
  at_start: Roster,
  take tallies: Strikes,
  stops_when_done: Bool,
  signals: sockets.SignalQueue,
) -> Bool {
  claim before Worker.conclude(ended) { ended.plan.is_drained() }
  claim last Worker.conclude returned is_clean and is_clean == result

  setups = plan.drives.map(drive => drive.setup)
  var worker = Worker {
    records,
    plan,
    roster: at_start,
    strikes: tallies,
    stops_when_done,
    next_scan: Clock.monotonic(),
  }

  // A drive has one job at a time, so neither queue is ever full.
  with Jobs = queue.Queue<Order>.new(setups.size), Endings = queue.Queue<Ended>.new(setups.size) {
    _ = tasks.all(
      () => {
        worker.coordinate(signals)
        queue.close(jobs)
      },
      () => tasks.each_index(setups.size, _ => {
        while queue.pop(jobs) is :ok(order) {
          ended = drive_task.carry_out(records, robot, setups[order.job.drive], order)
          if not queue.try_put(endings, ended) { panic("the queue has room") }
        }
      }),
    )
  }

  worker.conclude()
}

fn Worker.coordinate(edit self, signals: sockets.SignalQueue) {
  claim @plan.is_drained()
  claim before Worker.admit(worker, _) { not worker.plan.is_draining }

  // This can't be left to the first scan, whose count of the files may take a long time.
  @inherit() catch e { @stop_for("{e}") }
  @follow(@roster) catch e { @stop_for("{e}") }
  loop {
    is_scan_due = not @plan.is_draining and Clock.monotonic() >= @next_scan
    if is_scan_due {
      @scan() catch e { @stop_for("{e}") }
    }

    // This comes before every job, and goes on in a drain.
    looked_at = Clock.monotonic()
    @review_drives() catch e {
      if not @has_spool_failed { @stop_for("{e}") }
    }

    if is_scan_due and @stops_when_done and not @has_work_left() { @drain() }

    // So does this. It follows that test, since only a scan finds what has been asked for again.
    had_notices = @follow_cancellations() catch e {
      if not @has_spool_failed { @stop_for("{e}") }
      false
    }

    // A scan or a save can be slow, and a read that began now would prolong the drain.
    if signals.next(wait: 0s) is not none { @drain() }

    // More may have been cancelled, or taken down, during a long list.
    is_out_of_date = had_notices and Clock.monotonic() - looked_at > look_lifetime
    if is_out_of_date and not @plan.is_draining { continue }

    @start_jobs(looked_at)
    if @plan.is_drained() { return }

    // The next scan is also the next look at who is overdue.
    until_scan = if @plan.is_draining { forever } else { max(@next_scan - Clock.monotonic(), 0s) }
    pause = min(until_scan, roster_interval)
    (ending, signal) = tasks.race(() => queue.pop(endings), () => signals.next(wait: pause))
    if signal is not none { @drain() }
    if ending is :ok(ended) {
      @finish(ended) catch e { @stop_for("{e}") }
    }
  }
}

fn Worker.inherit(edit self) {
  names = @records.waiting_names()

  // If it were left for later, an old notice would make its file's next request look new.
  @follow_cancellations()
  @standings = Map.of(names, name => (copy name, Standing.inherited))
}

// Forgets each cancelled request, so that a scan takes any record of that name for a new one.
// Returns whether there were any.
fn Worker.follow_cancellations(edit self) -> ignorable Bool {
  claim before Spool.clear_notice(_, name) {
    last Scheduler.cancel(_, cartridge, position) returned _
      and requests.parse_name(name) == (cartridge, position)
  }

  var had_notices = false
  for name in @records.cancelled_names() {
    (cartridge, position) = requests.parse_name(name) else continue
    had_notices = true
    if @standings.swap_remove(name) is some(standing) and standing is not :inherited {
      log("{name} is cancelled")
    }

    @plan.cancel(cartridge, position)
    @records.clear_notice(name)
    _ = tasks.yield_now()  // Keeps the drives streaming while a long list is cancelled.
  }

  had_notices
}

fn Worker.drain(edit self) {
  if not @plan.is_draining { Log.line("draining") }
  @plan.drain()
}

// The worker can't go on without its records, but it can still empty the drives.
fn Worker.stop_for(edit self, failure: LogLine) {
  Log.line("the spool failed: {failure}")
  @has_spool_failed = true
  @drain()
}

fn Worker.review_obstacles(edit self) {
  for cartridge in @plan.waiting.cartridges() {
    for request in @plan.waiting.all_on(cartridge) { @review_obstacle(request) }
  }
}

// Marks a request that the scheduler has as blocked, or as no longer blocked.
fn Worker.review_obstacle(edit self, request: Request) {
  claim @has_ruled_out_no_more(old self)

  // It's too late to serve what's held, so that still has to count in the exit code.
  if @plan.is_draining { return }

  name = request.name()
  if @plan.obstacle_to(request) is some(obstacle) {
    is_logged = @standings.get(name) is some(:blocked(earlier)) and earlier == obstacle
    if not is_logged { log("{name} is held: {obstacle}") }
    @standings[name] = :blocked(obstacle)
  } else {
    @standings[name] = :scheduled
  }
}

// Looks for new requests and freed space. It lists the folders, since a watch would miss what other
// machines do to a shared one.
fn Worker.scan(edit self) {
  claim before Scheduler.set_landed(_, bytes) {
    last Spool.usage returned counted and counted.bytes == bytes
  }

  began = Clock.monotonic()
  usage = @records.usage(expected: @plan.landed)
  @plan.set_landed(usage.bytes)
  names = @records.waiting_names()
  listing_time = Clock.monotonic() - began

  @note_private(usage.private_folders)
  @follow_cancellations()
  @forget_withdrawn(names)
  for name in names {
    if @standings.get(name) is some(standing) and not standing.is_unjudged() { continue }
    @admit(name) catch spool.Cancelled(_) {}  // Its notice is followed before the next job.
    _ = tasks.yield_now()  // Keeps the drives streaming during a flood of requests.
  }

  @next_scan = Clock.monotonic() + max(1s, listing_time * 10)
}

fn Worker.note_private(edit self, take folders: Set<Text>) {
  for folder in folders.difference(@private_folders) {
    Log.line("can't look into {folder}, so it counts as empty")
  }

  @private_folders = folders
}

// Forgets the records that someone has removed by hand, unless the scheduler has them.
fn Worker.forget_withdrawn(edit self, names: [Text]) {
  if @standings.all((_, standing) => standing.is_with_scheduler()) { return }
  on_record = Set.of(names)
  @standings.retain((name, standing) => standing.is_with_scheduler() or on_record.has(name))
}

spec fn is_from_before_start(standing: Standing?) -> Bool {
  standing is some(:inherited | :unreadable(true))
}

spec fn is_ruled_out(standing: Standing?) -> Bool { standing is some(:ruled_out(_)) }

spec fn Worker.has_ruled_out_no_more(self, before: Worker) -> Bool {
  every name: Text {
    if is_ruled_out(@standings.get(name)) { is_ruled_out(before.standings.get(name)) }
  }
}

fn Worker.admit(edit self, name: Str) {
  claim before Spool.confirm_landed(_, asked) {
    any Spool.occupant(_, request) returned found {
      request == asked and found is some(stat) and stat.kind is :file and stat.size == asked.size
    }
  }

  // A request from before the start is reported only for what has its name in files/.
  claim before Spool.report(_, asked, _) {
    not is_from_before_start((old @standings).get(name))
      or any Spool.occupant(_, request) returned found { request == asked and found is not none }
  }

  // Only such a request is ruled out, and then it's neither ended nor given to the scheduler.
  claim if is_ruled_out(@standings.get(name)) and not is_ruled_out((old @standings).get(name)) {
    is_from_before_start((old @standings).get(name))
      and identical(@plan, old @plan)
      and Spool.report never called
      and Spool.confirm_landed never called
  }

  is_inherited = @standings.get(name) is some(:inherited | :unreadable(true))
  var request = @records.read_record(name) catch e {
    // It may have been cancelled since the listing.
    if e is io.Error { reason: :missing, .. } and not @records.has_record(name) { return }
    if @standings.get(name) is not some(:unreadable(_)) {
      Log.line("skipping the record {name}: {e}")
    }

    @standings[name] = :unreadable(is_inherited)
    return
  }

  @standings.swap_remove(name)
  if @records.occupant(request) is some(stat) {
    if stat.kind is not :file {
      return @report(request, "its name in files/ is taken by something that isn't a file")
    }

    if stat.size != request.size {
      return @report(request, "the file has landed, with {stat.size} bytes")
    }

    @records.confirm_landed(request)
    return log("{name} has already landed")
  }

  // A request from a clock that's ahead would otherwise not start to age until this one caught up.
  request.asked_at = min(request.asked_at, Clock.now())
  @schedule(request) catch ruling {
    // If it's from before the start, it may be this run's options that are wrong.
    if is_inherited { @rule_out(ruling) } else { @report(request, ruling.misfit.message) }
  }
}

// Gives the request to the scheduler, without the failures that repairs have wiped out.
fn Worker.schedule(edit self, on_record: Request) {
  request = @roster.forgive(on_record)
  @plan.add(request) catch misfit { fail RuledOut { request, misfit } }
  @standings[request.name()] = :scheduled
  @review_obstacle(request)
}

fn Worker.rule_out(edit self, take ruling: RuledOut) {
  name = ruling.request.name()
  is_logged = @standings.get(name) is some(:ruled_out(earlier)) and earlier.misfit == ruling.misfit
  if not is_logged { log("{name} is held: {ruling.misfit.message}") }
  @standings[name] = :ruled_out(Frozen.of(ruling))
}

fn Worker.has_work_left(self) -> Bool { @standings.any((_, standing) => standing is :scheduled) }

fn Worker.start_jobs(edit self, looked_at: MonotonicTime) {
  while @plan.next_job(Clock.now()) is some(job) {
    log(@describe(job))
    stint_at_look = @roster.stint_of(@plan.drives[job.drive].setup.name)
    if not queue.try_put(jobs, Order { job, looked_at, stint_at_look }) {
      panic("the queue has room")
    }
  }

  @log_waits_for_space()
}

fn Worker.log_waits_for_space(edit self) {
  reads = @plan.next_reads()
  for (drive, request) in reads {
    if not @short_of_space.any(logged => logged.is_same_asking(request)) {
      log("{@describe(Job { drive, action: :read(request) })} is waiting for disk space")
    }
  }

  @short_of_space = reads.map(((_, request)) => request)
}

fn Worker.finish(edit self, ended: Ended) {
  claim before Scheduler.finish(_, drive, outcome, _, stint) {
    drive == ended.job.drive and outcome == ended.outcome and stint == ended.stint_at_failure
  }

  // A record goes only on the scheduler's verdict, and in a drain only if its file has been read.
  claim before Spool.land(_, request) {
    ended.outcome is :done
      and last Scheduler.finish returned verdicts
      and verdicts.has(:landed(request))
  }

  claim before Spool.report(_, request, _) {
    last Scheduler.finish returned verdicts and verdicts.has(:given_up(request))
  }

  claim if old @plan.is_draining { Spool.report never called }

  // A failure from before its drive's repair ends no request.
  claim before Spool.report(_, request, _) {
    last Spool.roster returned latest
      and last Scheduler.has_tries_left(_, judged) returned false
      and judged == latest.forgive(request)
  }

  verdicts = @plan.finish(ended.job.drive, ended.outcome, Clock.now(), ended.stint_at_failure)
  @count_strikes(ended)
  @log_outcome(ended)
  if ended.job.action is :read(request) and not verdicts.any(verdict => verdict is :landed(_)) {
    @records.discard_partial(request)
  }

  for verdict in verdicts {
    @record(@confirm(verdict)) catch spool.Cancelled(_) {
      // Its notice is followed before the next job.
      if verdict is :landed(request) { @records.discard_partial(request) }
    }
  }

  @review_holds_after(ended)
}

fn Worker.log_outcome(self, ended: Ended) {
  match ended.outcome {
    :done => {}
    :failed(reason) => log("{@describe(ended.job)} failed: {reason}")
    :unavailable(reason) => log("{@describe(ended.job)} is put off: {reason}")
    :called_off => log("{@describe(ended.job)} is called off")
  }
}

fn Worker.record(edit self, verdict: Verdict) {
  match verdict {
    :landed(request) => {
      if @records.land(request) {
        log("{request.name()} has landed")
      } else {
        // The next scan admits it afresh, and judges what's there.
        @records.discard_partial(request)
        log("{request.name()} was read, but its name in files/ has been taken")
      }

      @standings.swap_remove(request.name())
    }
    :try_again(request) => {
      @records.update_record(request)
      @review_obstacle(request)
    }
    :given_up(request) => {
      @report(request, "there are no more tries")
      @standings.swap_remove(request.name())
    }
  }
}

fn Worker.report(self, request: Request, conclusion: Str) {
  @records.report(request, conclusion)
  log("{request.name()} is reported: {conclusion}")
}

fn Worker.conclude(self) -> Bool {
  claim result
    == ((every drive in @plan.drives {
      drive.state is :empty
        or (drive.duty is :down
          and not drive.has_disputed_tape
          and drive.state is :to_unload(none) | :stuck(none))
    })
      and not @has_spool_failed
      and (not @stops_when_done
        or every _, standing in @standings { standing is :inherited | :scheduled }))

  stuck = @plan.drives.filter(drive => not drive.counts_as_empty())
  for drive in stuck {
    log("{drive.setup.name} may still hold {drive.state.cartridge() else "a cartridge"}")
  }

  log("stopped")
  has_skipped_work = @stops_when_done and @standings.any((_, standing) => standing.is_skipped())
  stuck.is_empty() and not @has_spool_failed and not has_skipped_work
}

fn Worker.describe(self, job: Job) -> Text {
  drive = @plan.drives[job.drive].setup.name
  match job.action {
    :load(cartridge) => "{drive}: load {cartridge}"
    :read(request) => "{drive}: read {request.name()}"
    :unload => "{drive}: unload"
  }
}
