// Decides what each drive and the arm do next. It's given the time and each job's outcome, and does
// no input or output itself.
part terms

import ./backlog { Backlog, Demand, is_same_file }
import ./drives { AbsentDrive, Drive, Duty, Mount, Setup, State }
import ./policy { Approach, Offer, Policy }
import ./requests { Failure, FileSize, Label, Position, Request, Step, Stint }
import ./roster { Roster }

// A file that two drives couldn't read is probably damaged, and more tries would only wear the
// tape.
const reads_before_report = 2

pub type Action = load(Label) | read(Request) | unload

// Something for the library to do. A drive has one job at a time.
pub data Job { drive: Size, action: Action }

pub type Outcome =
  | done
  | failed(reason: Text)
  | unavailable(reason: Text)  // It couldn't be tried, through no fault of the cartridge.
  | called_off                 // It was no longer wanted when it was about to begin.

pub type Verdict = landed(Request) | try_again(Request) | given_up(Request)

pub type Scheduler {
  policy: Policy,
  space: FileSize,            // The most that landed files and reads in progress may take together.
  pub readonly landed: i128,  // What the landed files take. It's too high if some were removed.
  pub readonly drives: List<Drive>,
  pub readonly absent: List<AbsentDrive> = [],
  pub readonly waiting: Backlog = Backlog.new(),
  pub readonly is_draining: Bool = false,
}
  // The arm makes one move at a time.
  claim every i in 0..@drives.size {
    every j in 0..i { not (has_arm(@drives[i]) and has_arm(@drives[j])) }
  }

  // No cartridge is in two drives.
  claim every i in 0..@drives.size {
    every j in 0..i {
      tape_in(@drives[i]) is none or tape_in(@drives[i]) != tape_in(@drives[j])
    }
  }

  // Only a drive that's up is in a pass, and one that's back up isn't taken to be empty.
  claim every drive in @drives {
    (drive.duty is :up or drive.state is not :in_pass(_) | :idle(_))
      and not (drive.duty is :back_up and drive.state is :empty)
  }

// The disk space is taken to be full until `set_landed` says otherwise.
pub fn Scheduler.new(setups: [Setup], rules: Policy, space: FileSize) -> Scheduler {
  // An earlier run may have left a cartridge in any drive.
  claim result.drives.map(drive => drive.setup) == setups
  claim every drive in result.drives { drive.state is not :empty and job_of(drive) is none }
  claim result.space == space and result.policy == rules

  Scheduler { policy: rules, space, landed: space, drives: setups.map(setup => Drive { setup }) }
}

// Keeps a cartridge that an earlier run left in the drive from the others, until it has come out.
// If two drives are said to have it, the first is believed.
pub fn Scheduler.remember_tape(edit self, index: Size, cartridge: Label) {
  require index < @drives.size and @drives[index].state == :to_unload(none)
  claim any drive in @drives { tape_in(drive) == cartridge }
  claim identical(self, Scheduler { ..old self, drives: @drives }) and @is_set_up_as(old self)
  claim every i in 0..@drives.size {
    @drives[i] == (old @drives)[i]
      or (i == index and @drives[i].state == :to_unload(cartridge))
      or (i == index and @drives[i] == Drive { ..(old @drives)[i], has_disputed_tape: true })
  }

  // Even if it's down, it will be unloaded.
  claim tape_in(@drives[index]) == cartridge or @drives[index].has_disputed_tape

  if @drives.any(drive => drive.state.cartridge() == cartridge) {
    @drives[index].has_disputed_tape = true
  } else {
    @drives[index].state = :to_unload(cartridge)
  }
}

// Keeps the drive's cartridge from all the others, until `forget_absent`.
pub fn Scheduler.remember_absent(edit self, take drive: AbsentDrive) {
  claim identical(self, Scheduler { ..old self, absent: old @absent + [drive] })

  @absent.push(drive)
}

pub fn Scheduler.forget_absent(edit self, name: Str) {
  claim identical(self, Scheduler { ..old self, absent: @absent })
  claim every drive: AbsentDrive {
    @absent.has(drive) == ((old @absent).has(drive) and drive.name != name)
  }

  @absent.retain(drive => drive.name != name)
}

// Lets the drive's job finish, and then has it unloaded.
pub fn Scheduler.take_down(edit self, index: Size) {
  require index < @drives.size
  claim @drives[index].duty is :down and tape_in(@drives[index]) == tape_in((old @drives)[index])
  claim (@drives[index].state is :empty) == ((old @drives)[index].state is :empty)

  // No request is ended or charged, and each has the same drives to try it.
  claim @differs_only_in(old self, index)

  @drives[index].duty = :down
  @drives[index].follow_duty()
}

pub fn Scheduler.put_up(edit self, index: Size) {
  require index < @drives.size and @drives[index].duty is :down
  claim @drives[index].duty is :back_up and tape_in(@drives[index]) == tape_in((old @drives)[index])
  claim @drives[index].rests_until is none and @drives[index].state is not :stuck(_)
  claim @differs_only_in(old self, index)

  edit drive = @drives[index]
  drive.duty = :back_up
  drive.end_rest()
  drive.follow_duty()
}

// Drops the failures from before their drives' repairs.
pub fn Scheduler.forgive(edit self, latest: Roster) {
  claim every request: Request {
    if (old @waiting).holds(request) { @waiting.holds(latest.forgive(request)) }
  }

  claim @has_no_new_files(old self)
  claim identical(self, Scheduler { ..old self, waiting: @waiting, drives: @drives })
  claim @drives.size == old @drives.size and every i in 0..@drives.size {
    was = (old @drives)[i]
    if was.state is :reading(request) {
      @drives[i] == Drive { ..was, state: :reading(latest.forgive(request)) }
    } else {
      @drives[i] == was
    }
  }

  @waiting.forgive(latest)

  // A read whose request no longer matched would be taken for a cancelled one.
  for edit drive in @drives {
    if drive.state is :reading(request) { drive.state = :reading(latest.forgive(request)) }
  }
}

// Judges again a request that `finish` has just given up, in case a drive has been repaired since
// the last `forgive`.
pub fn Scheduler.reconsider(edit self, request: Request, latest: Roster) -> Verdict {
  spec forgiven = latest.forgive(request)
  claim identical(self, Scheduler { ..old self, waiting: @waiting })
  claim @keeps_others(old self, request)
  claim if failed_reads_of(forgiven) < 2 and @can_be_tried(forgiven) {
    result == :try_again(forgiven) and @waiting.holds(forgiven)
  } else {
    result == :given_up(request) and identical(@waiting, old @waiting)
  }

  kept = latest.forgive(request)
  if not @has_tries_left(kept) { return :given_up(request) }
  @waiting.put(kept)
  :try_again(kept)
}

// Someone has taken the drive's cartridge out by hand. It's still unloaded before it's used again.
pub fn Scheduler.mark_emptied(edit self, index: Size) {
  require index < @drives.size
  claim @differs_only_in(old self, index) and @drives[index].duty == (old @drives)[index].duty
  claim (@drives[index].state is :empty) == ((old @drives)[index].state is :empty)
  claim if @drives[index].duty is :down and job_of(@drives[index]) is none {
    is_left_alone(@drives[index])
  }

  edit drive = @drives[index]
  drive.has_disputed_tape = false
  if drive.state is :to_unload(_) | :stuck(_) { drive.state = :to_unload(none) }
}

// Why this run's drives and space could never serve a request.
pub table Misfit | message: Str {
  no_drive       | "no drive can read it"
  too_large      | "the file is larger than all of the disk space"
}

// Refuses a request that could never be read, since it would hold up others forever.
pub fn Scheduler.add(edit self, take request: Request) {
  claim succeeds == (request.size <= @space and @can_be_tried(request))
  claim if succeeds { @waiting.holds(request) } else { identical(self, old self) }
  claim @keeps_others(old self, request)
  claim identical(self, Scheduler { ..old self, waiting: @waiting })

  if not @has_drive_for(request) { fail Misfit.no_drive }
  if request.size > @space { fail Misfit.too_large }
  @waiting.put(request)
}

// Drops the file's request, if it has one. A read of it that has begun goes on, and gets no
// verdict.
pub fn Scheduler.cancel(edit self, cartridge: Label, position: Position) {
  claim identical(self, Scheduler { ..old self, waiting: @waiting })
  claim every request: Request {
    @waiting.holds(request)
      == ((old @waiting).holds(request)
        and not (request.cartridge == cartridge and request.position == position))
  }

  if @waiting.get(cartridge, position) is some(request) { @waiting.remove(request) }
}

// Why a waiting request can't be read until the operator acts.
pub type Obstacle = in_absent_drive(name: Text) | drives_down

pub Obstacle is Shown {
  fn text(self) -> Text {
    match self {
      :in_absent_drive(name) => "its cartridge is in {name}"
      :drives_down => "its drives are down"
    }
  }
}

pub fn Scheduler.obstacle_to(self, request: Request) -> Obstacle? {
  claim match result {
    some(:in_absent_drive(name)) => @absent.has(AbsentDrive { name, cartridge: request.cartridge })
    some(:drives_down) => not @is_in_absent_drive(request.cartridge) and @needs_down_drive(request)
    none => not @is_in_absent_drive(request.cartridge)
      and (not @needs_down_drive(request) or any drive in @drives {
        job_of(drive) == :load(request.cartridge)
          or (job_of(drive) is some(:read(read)) and is_same_file(read, request))
      })
  }

  if @absent.first_where(drive => drive.cartridge == request.cartridge) is some(drive) {
    return :in_absent_drive(drive.name)
  }

  has_drive = @drives.any(drive => {
    drive.setup.may_read(request) and (drive.duty is not :down or drive.state.has_job_for(request))
  })

  if has_drive { none } else { :drives_down }
}

pub fn Scheduler.set_landed(edit self, bytes: i128) {
  claim identical(self, Scheduler { ..old self, landed: bytes })

  @landed = bytes
}

// From now on the only jobs are unloads. A drive that's stuck gets one more try.
pub fn Scheduler.drain(edit self) {
  claim identical(self, Scheduler { ..old self, drives: @drives, is_draining: true })
  claim @has_only_begun(old self, none)

  // A second signal doesn't make the drain longer.
  claim if old @is_draining { identical(self, old self) }

  if @is_draining { return }
  @is_draining = true
  for edit drive in @drives {
    if drive.state is :stuck(cartridge) { drive.state = :to_unload(cartridge) }
  }
}

// Whether a drain has done all that it can. It was clean if no drive is stuck.
pub fn Scheduler.is_drained(self) -> Bool {
  claim result == (@is_draining and every drive in @drives { jobs_to_drain(drive) == 0 })

  @is_draining and @drives.all(drive => drive.counts_as_empty() or drive.state is :stuck(_))
}

// Returns a job to start now, and takes it as started. Call it until it returns none.
pub fn Scheduler.next_job(edit self, now: Moment) -> Job? {
  // Once a read has started, its whole file and all the others fit in the disk space.
  claim if result is some(Job { drive, action: :read(request) }) {
    drive < @drives.size and @drives[drive].state == :reading(request) and @committed() <= @space
  }

  // The drives' states show this job and no other, so the type's claims are about real jobs.
  claim @has_only_begun(old self, result)
  claim @landed == old @landed and @is_draining == old @is_draining

  // A down drive gets no load or read, and no job at all if it has no cartridge on record.
  claim if result is some(job) {
    job.drive < (old @drives).size
      and ((old @drives)[job.drive].duty is :up or job.action is :unload)
      and not is_left_alone((old @drives)[job.drive])
  }

  // No drive is sent for a cartridge that's in an absent one.
  claim if result is some(Job { action: :load(cartridge), .. }) {
    not @is_in_absent_drive(cartridge)
  }

  // A read is of a waiting request, and is never given to a drive that has failed at it.
  claim if result is some(Job { drive, action: :read(request) }) {
    @waiting.holds(request) and may_try(@drives[drive].setup, request)
  }

  // A pass skips nothing that lies ahead, and is neither cut short nor wound back.
  claim if not @is_draining { @has_kept_passes(old self) }

  // Reads are only held back while some drive's next file doesn't fit.
  claim if result is none and not @is_draining { @only_waits_for_space() }

  // No load passes over an older cartridge that's overdue.
  claim if result is some(Job { drive, action: :load(cartridge) }) {
    reads_kind(@drives[drive].setup, cartridge) and @is_in_turn(drive, cartridge, now)
  }

  // A drain starts nothing but unloads, and no request is dropped.
  claim if old @is_draining {
    result is none or result is some(Job { action: :unload, .. })
  }

  claim identical(@waiting, old @waiting)

  // A drain never makes work for itself, and never waits unless a job is running.
  claim if @is_draining { @is_as_far_from_drained(old self) }
  claim if @is_draining and result is none { @is_busy_or_drained() }

  // The arm is never left idle while a free drive could take an overdue cartridge.
  claim if result is none and not @is_draining { @is_up_to_date(now) }
  claim if result is none and not @is_draining and @is_arm_idle() { @owes_nothing(now) }

  if @is_draining { return @next_in_drain() }

  @end_rests(now)
  loop {
    invariant @has_only_begun(old self, none) and @has_kept_passes(old self)

    @end_passes()
    if (@start_read(now) else @start_unload()) is some(job) { return job }

    offer = try @best_offer(now)
    if @accept(offer, proof_only(now)) is some(job) { return job }
  }
}

fn Scheduler.next_in_drain(edit self) -> Job? {
  claim result is none or result is some(Job { action: :unload, .. })
  claim @has_only_begun(old self, result) and @is_as_far_from_drained(old self)
  claim if result is none { @is_busy_or_drained() }

  for edit drive in @drives {
    if drive.state is :in_pass(mount) | :idle(mount) { drive.state = :to_unload(mount.cartridge) }
  }

  prove every drive in @drives { drive.state is not :in_pass(_) | :idle(_) }
  @start_unload()
}

// Records how the drive's job ended, and returns what that means for the requests. A failure is
// noted as being from `stint`, which is none only if that couldn't be found out. In a drain no
// request is blamed for one, since whatever is stopping the worker may have stopped the job too.
pub fn Scheduler.finish(
  edit self,
  index: Size,
  outcome: Outcome,
  now: Moment,
  stint: Stint?,
) -> List<Verdict> {
  require index < @drives.size and @drives[index].state.has_job()

  spec before = old self
  spec job = job_of(before.drives[index])
  spec name = before.drives[index].setup.name
  spec is_blamed = outcome is :failed(_) and not before.is_draining
  spec is_unloaded = job == :unload and outcome is :done
  spec duty = before.drives[index].duty
  spec is_cancelled = job is some(:read(request)) and not before.waiting.holds(request)

  // Only this drive changes, and it's empty only after an unload that succeeded.
  claim @is_set_up_as(before) and @is_draining == before.is_draining
  claim every i in 0..@drives.size { i == index or @drives[i] == before.drives[i] }
  claim job_of(@drives[index]) is none and @drives[index].duty == duty
  claim (@drives[index].state is :empty) == (is_unloaded and duty is not :back_up)

  // Otherwise its cartridge is still its own, unless a load was put off or called off.
  claim tape_in(@drives[index]) == tape_in(before.drives[index])
    or is_unloaded
    or (job is some(:load(_)) and outcome is :unavailable(_) | :called_off)

  // If the drive is up, a pass begins at the start of the tape, and goes on from the file that it
  // has just tried.
  claim duty is not :up or match job {
    some(:load(cartridge)) if outcome is :done =>
      @drives[index].state == :in_pass(Mount { cartridge, last_read: none })
    some(:read(Request { cartridge, position, .. }))
      if outcome is :done | :called_off or is_blamed =>
        @drives[index].state == :in_pass(Mount { cartridge, last_read: position })
    else => true
  }

  // Each job that ends brings a drain nearer to its end.
  claim if @is_draining {
    jobs_to_drain(@drives[index]) < jobs_to_drain(before.drives[index])
  }

  // A file's space stays taken when it lands.
  claim if outcome is :done { @committed() == before.committed() } else { @landed == before.landed }

  // A job that ends leaves every other request waiting, exactly as it was.
  claim every request: Request {
    if before.waiting.holds(request) and not @waiting.holds(request) {
      match job {
        some(:read(read)) => is_same_file(request, read) and (outcome is :done or is_blamed)
        some(:load(cartridge)) => request.cartridge == cartridge and is_blamed
        else => false
      }
    }
  }

  // No job, however it ends, brings back a file's request.
  claim @has_no_new_files(before)

  // A cancelled read neither brings its request back nor touches a new one for that file.
  claim if is_cancelled { result.is_empty() and identical(@waiting, before.waiting) }

  // No request goes without a verdict, and each verdict is earned.
  claim if job is some(:read(request)) and outcome is :done and not is_cancelled {
    result == [:landed(request)] and not @waiting.holds(request)
  }

  claim @accounts_for(before, result)
  claim every verdict in result {
    if verdict is :landed(request) {
      job == :read(request) and outcome is :done
    } else {
      is_blamed and @is_fair(verdict)
    }
  }

  // A first failed read is always tried again, if another drive reads that kind of cartridge.
  claim if job is some(:read(request)) and is_blamed and not is_cancelled {
    result is [verdict]
      and is_charged_once(subject_of(verdict), request, name, :read, stint)
      and if @is_owed_retry(request, name) { verdict is :try_again(_) }
  }

  // A failed load never counts as a read.
  claim if job is some(:load(_)) { before.are_charged_for_load(result, name, stint) }

  (state, verdicts) = match @drives[index].state {
    :loading(cartridge) => @finish_load(index, cartridge, outcome, now, stint)
    :reading(request) => @finish_read(index, request, outcome, now, stint)
    :unloading(cartridge) => @finish_unload(index, cartridge, outcome, now)
    :empty | :in_pass(_) | :idle(_) | :to_unload(_) | :stuck(_) => panic("the drive has a job")
  }

  @drives[index].state = state
  @drives[index].follow_duty()
  verdicts
}

// This and the next two return the drive's next state, and the verdicts.
fn Scheduler.finish_load(
  edit self,
  index: Size,
  cartridge: Label,
  outcome: Outcome,
  now: Moment,
  stint: Stint?,
) -> (State, List<Verdict>) {
  var verdicts = List<Verdict>()
  state: State = match outcome {
    :done => :in_pass(Mount { cartridge })
    :failed(reason) => {
      if @is_draining {
        @drives[index].rest(now)
      } else {
        verdicts = @charge_load(@drives[index].setup, cartridge, reason, stint)
      }

      :to_unload(cartridge)  // It may be partly in.
    }
    // In these two cases the cartridge hasn't moved, so another drive can have it.
    :unavailable(_) => {
      @drives[index].rest(now)
      :to_unload(none)
    }
    :called_off => :to_unload(none)
  }

  (state, verdicts)
}

fn Scheduler.finish_read(
  edit self,
  index: Size,
  request: Request,
  outcome: Outcome,
  now: Moment,
  stint: Stint?,
) -> (State, List<Verdict>) {
  var verdicts = List<Verdict>()
  state: State = match outcome {
    :done => {
      @drives[index].next_rest = drives.shortest_rest
      @landed += request.size
      if @is_waiting(request) {
        @waiting.remove(request)
        verdicts.push(:landed(request))
      }

      :in_pass(Mount.after(request))
    }
    :failed(reason) if not @is_draining => {
      if @is_waiting(request) {
        failure = Failure { drive: @drives[index].setup.name, step: :read, reason, stint }
        verdicts.push(@charge(request, failure))
      }

      :in_pass(Mount.after(request))
    }
    :failed(_) | :unavailable(_) => {
      @drives[index].rest(now)
      :to_unload(request.cartridge)
    }
    :called_off => :in_pass(Mount.after(request))
  }

  (state, verdicts)
}

fn Scheduler.finish_unload(
  edit self,
  index: Size,
  cartridge: Label?,
  outcome: Outcome,
  now: Moment,
) -> (State, List<Verdict>) {
  if outcome is :done {
    @drives[index].has_disputed_tape = false
    (:empty, [])
  } else {
    @drives[index].rest(now)
    (:stuck(cartridge), [])
  }
}

// A new request for the same file doesn't count, since it was asked for at another time.
fn Scheduler.is_waiting(self, request: Request) -> Bool {
  @waiting.get(request.cartridge, request.position) == request
}

fn Scheduler.has_drive_for(self, request: Request) -> Bool {
  @drives.any(drive => drive.setup.may_read(request))
}

fn Scheduler.has_tries_left(self, request: Request) -> Bool {
  claim result == (failed_reads_of(request) < 2 and @can_be_tried(request))

  request.failures.count(each => each.step is :read) < reads_before_report
    and @has_drive_for(request)
}

// Counts a failure against the request. A failed load only rules out that drive, since nobody has
// tried the file yet.
fn Scheduler.charge(edit self, request: Request, failure: Failure) -> Verdict {
  claim identical(self, Scheduler { ..old self, waiting: @waiting })
  claim @keeps_others(old self, request)
  claim is_charged_once(subject_of(result), request, failure.drive, failure.step, failure.stint)
  claim @is_fair(result)
  claim if @is_owed_retry(request, failure.drive)
      and (failure.step is :read or request.failures.is_empty()) {
    result is :try_again(_)
  }

  var charged = Request { ..request, failures: request.failures + [failure] }
  failed_reads = charged.failures.count(each => each.step is :read)

  // A failed read is owed a retry. If only drives that failed to load are left, they get it.
  if failure.step is :read and failed_reads == 1 and not @has_drive_for(charged) {
    charged.failures = [failure]
  }

  if @has_tries_left(charged) {
    @waiting.put(charged)
    :try_again(charged)
  } else {
    @waiting.remove(charged)
    :given_up(charged)
  }
}

fn Scheduler.charge_load(
  edit self,
  setup: Setup,
  cartridge: Label,
  reason: Str,
  stint: Stint?,
) -> List<Verdict> {
  claim identical(self, Scheduler { ..old self, waiting: @waiting })
  claim @has_no_new_files(old self)
  claim @accounts_for(old self, result)
    and (old self).are_charged_for_load(result, setup.name, stint)
  claim every verdict in result {
    subject_of(verdict).cartridge == cartridge and @is_fair(verdict)
  }

  var verdicts = List<Verdict>()
  on_cartridge = @waiting.all_on(cartridge)
  for at, request in on_cartridge {
    // No file is charged twice, so a later charge can't undo an earlier verdict.
    invariant every verdict in verdicts {
      every i in at..on_cartridge.size { subject_of(verdict).position != on_cartridge[i].position }
    }

    if not setup.may_read(request) { continue }
    verdicts.push(@charge(request, Failure { drive: setup.name, step: :load, reason, stint }))
  }

  verdicts
}

fn Scheduler.is_arm_free(self) -> Bool { not @drives.any(drive => drive.state.uses_arm()) }

// The request that a drive in the middle of a pass should read next.
fn Scheduler.next_in_pass(self, drive: Drive) -> Request? {
  claim if result is some(request) { @is_next_read(drive, request) }
  claim every request: Request {
    if @is_in_path(drive, request) { result is not none }
  }

  :in_pass(mount) = drive.state else return none
  @waiting.first_where(
    mount.cartridge,
    request => mount.is_ahead(request) and drive.setup.may_read(request),
  )
}

// A request that's waiting for a drive that's out of service mustn't hold up its cartridge's
// others.
fn Scheduler.demand(self, cartridge: Label) -> Demand? {
  @waiting.demand(cartridge, request => {
    request.failures.is_empty()
      or @drives.any(drive => drive.is_in_service() and drive.setup.may_read(request))
  })
}

fn Scheduler.end_rests(edit self, now: Moment) {
  claim @has_ended_rests(now)
  claim @has_only_begun(old self, none) and @has_kept_passes(old self)

  for edit drive in @drives {
    if drive.rests_until is some(time) and now >= time { drive.end_rest() }
  }
}

fn Scheduler.end_passes(edit self) {
  claim every drive in @drives { @has_way_on(drive) }
  claim @has_only_begun(old self, none) and @has_kept_passes(old self)
  claim every i in 0..@drives.size { @drives[i].rests_until == (old @drives)[i].rests_until }

  for index in 0..@drives.size {
    if @drives[index].state is :in_pass(mount) and @next_in_pass(@drives[index]) is none {
      @drives[index].state = :idle(mount)
    }

    // Its oldest request has failed here, so it's let out for another drive to take.
    if @drives[index].state is :idle(mount)
        and @demand(mount.cartridge) is some(demand)
        and not @drives[index].setup.may_read(demand.oldest) {
      @drives[index].state = :to_unload(mount.cartridge)
    }
  }
}

// The read that each drive in the middle of a pass needs next, oldest first. Once `next_job` has
// returned none, these are the reads that are waiting for disk space.
pub fn Scheduler.next_reads(self) -> List<(Size, Request)> {
  claim every read in result {
    read.0 < @drives.size and @is_next_read(@drives[read.0], read.1)
  }

  claim if result.is_empty() { not @has_read_to_start() }

  var reads = List<(Size, Request)>()
  for index, drive in @drives {
    if @next_in_pass(drive) is some(request) { reads.push((index, request)) }
  }

  reads.sorted_by(((_, request)) => request.asked_at)
}

fn Scheduler.has_room_for(self, request: Request) -> Bool {
  @landed + @drives.sum(drive => i128(drive.state.reserved())) + request.size <= @space
}

// A drive waits for space and doesn't skip the file, since it would have to wind back for it.
fn Scheduler.start_read(edit self, now: Moment) -> Job? {
  claim if result is not none { @committed() <= @space }
  claim if result is none { identical(self, old self) and @only_waits_for_space() }
  claim @has_only_begun(old self, result) and @has_kept_passes(old self)
  claim if result is some(job) {
    job.action is :read(request)
      and job.drive < @drives.size
      and (old self).is_next_read((old @drives)[job.drive], request)
  }

  for (index, request) in @next_reads() {
    if @has_room_for(request) {
      @drives[index].state = :reading(request)
      return Job { drive: index, action: :read(request) }
    }

    // Otherwise small files could take the space as it comes free, and a large one never get it.
    if @policy.is_overdue(request, now) { break }
  }

  none
}

// These come before any load, since the cartridge that comes out may be the next one wanted.
fn Scheduler.start_unload(edit self) -> Job? {
  claim if result is none { identical(self, old self) and @has_put_unloads_first() }
  claim @has_only_begun(old self, result) and @has_kept_passes(old self)

  if not @is_arm_free() { return none }
  index =
    try @drives.find_where(drive => drive.state is :to_unload(_) and not drive.counts_as_empty())
  edit drive = @drives[index]
  drive.state = :unloading(drive.state.cartridge())
  if drive.duty is :back_up { drive.duty = :up }
  Job { drive: index, action: :unload }
}

// The pass that the drive could make over the cartridge, if it's free to make one.
fn Scheduler.offer(self, index: Size, cartridge: Label) -> Offer? {
  claim if result is some(offer) { offer.drive == index and @is_possible(offer) }
  claim every request: Request {
    if request.cartridge == cartridge and @could_take(index, request) {
      result is some(offer) and offer.demand.oldest.asked_at <= request.asked_at
    }
  }

  drive = @drives[index]
  if not drive.is_free() { return none }
  if not drive.setup.is_compatible(cartridge) { return none }
  if @absent.any(other => other.cartridge == cartridge) { return none }

  // One that's coming out of another drive is worth waiting for. Unloads get the arm first, so it's
  // on its shelf by the time that this offer can start.
  is_own = drive.state.cartridge() == cartridge
  is_kept = @drives.any(other => {
    other.state.cartridge() == cartridge and not other.state.is_giving_up_tape()
  })

  if is_kept and not is_own { return none }

  // A drive that took it just for newer requests could keep it from the one that the oldest needs.
  demand = try @demand(cartridge)
  if not drive.setup.may_read(demand.oldest) { return none }

  approach: Approach = match drive.state {
    :idle(mount) if is_own => if mount.is_ahead(demand.oldest) { :carry_on } else { :rewind }
    :idle(_) => :change
    else => :load
  }

  Offer { drive: index, approach, demand }
}

// What the drive should do next, if it's free and anything is worth doing.
fn Scheduler.choice(self, index: Size, now: Moment) -> Offer? {
  claim if result is some(offer) { offer.drive == index and @is_possible(offer) }
  claim every request: Request {
    if @is_owed(index, request, now) {
      result is some(offer) and offer.demand.oldest.asked_at <= request.asked_at
    }
  }

  @policy.choose(@waiting.cartridges().filter_map(cartridge => @offer(index, cartridge)), now)
}

// The best of the drives' choices that can start now. A drive whose choice needs the arm waits for
// it, and doesn't settle for its own cartridge, which could keep an overdue one waiting.
fn Scheduler.best_offer(self, now: Moment) -> Offer? {
  claim if result is some(offer) { @may_accept(offer, now) }
  claim if result is none and @is_arm_idle() { @owes_nothing(now) }

  var choices = List<Offer>()
  for index in 0..@drives.size {
    invariant every offer in choices { @can_start(offer) }

    invariant every offer in choices {
      every request: Request {
        if @is_owed(offer.drive, request, now) { offer.demand.oldest.asked_at <= request.asked_at }
      }
    }

    invariant every done in 0..index {
      every request: Request {
        if @is_owed(done, request, now) and @is_arm_idle() {
          any offer in choices { offer.demand.oldest.asked_at <= request.asked_at }
        }
      }
    }

    offer = @choice(index, now) else continue
    if @is_arm_free() or not offer.approach.needs_arm() { choices.push(offer) }
  }

  @policy.choose(choices, now)
}

// Returns the arm's job, if the offer needs one. A change only unloads the drive. What goes in is
// chosen afresh once it's empty, since by then another cartridge may be overdue.
fn Scheduler.accept(edit self, offer: Offer, now: ProofOnly<Moment>) -> Job? {
  proved require @is_up_to_date(now) and @has_put_unloads_first() and @may_accept(offer, now)
  claim @has_only_begun(old self, result) and @has_kept_passes(old self)
  claim if result is some(job) { job.drive == offer.drive }
  claim if result is some(Job { action: :load(loaded), .. }) {
    loaded == offer.demand.oldest.cartridge and @is_in_turn(offer.drive, loaded, now)
  }

  edit state = @drives[offer.drive].state
  cartridge = offer.demand.oldest.cartridge
  match offer.approach {
    :carry_on => {
      :idle(mount) = state else panic("the drive has the cartridge")
      state = :in_pass(mount)
      none
    }
    :rewind => {
      state = :in_pass(Mount { cartridge })
      none
    }
    :load => {
      state = :loading(cartridge)
      Job { drive: offer.drive, action: :load(cartridge) }
    }
    :change => {
      state = :unloading(state.cartridge())
      Job { drive: offer.drive, action: :unload }
    }
  }
}
