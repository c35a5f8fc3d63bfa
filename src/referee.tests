// Plays random days at a library, and checks each job that the scheduler starts against the rules
// in NOTES.md. The referee keeps its own books, from the jobs and their outcomes alone.
import sim
import ./drives { Setup }
import ./policy { Policy }
import ./requests { Label, Request, Stint }
import ./scheduler { Action, Job, Outcome, Scheduler }

const space = 10
const overdue_after = 1h
const longest_rest = 30m
const kinds: List<List<Label>> = [["L7", "L8"], ["L8"], ["L7", "L8"]]
const labels: List<Label> = ["AL7", "BL7", "CL8", "DL8", "EL8"]

// While reads wait for disk space, the jobs don't show whether a new pass has begun.
type Pass = under_way | over | unknown

type Bay {
  cartridge: Label? = none,
  head: Int = -1,
  job: Action? = none,
  is_read_cancelled: Bool = false,
  pass: Pass = :over,
  may_rest_until: Moment = Moment.epoch(),
  is_surely_empty: Bool = false,
  is_down: Bool = false,
  owes_unload: Bool = false,  // It has gone down or come up since its last unload began.
}

fn Bay.counts_as_empty(self) -> Bool { @is_surely_empty or (@is_down and @cartridge is none) }

type Wanted { request: Request, failed_on: List<Size> = [], failed_reads: Int = 0 }

type Referee {
  plan: Scheduler,
  now: Moment = Moment.epoch(),
  bays: List<Bay> = [Bay {}, Bay {}, Bay {}],
  wanted: List<Wanted> = [],
  on_disk: Int = 0,
  is_draining: Bool = false,
}

fn Referee.new() -> Referee {
  setups = List.filled_by(3, i => Setup { name: "d{i}", kinds: kinds[i] })
  rules = Policy { overdue_after, change_time: 3m, rewind_time: 1m }
  var referee = Referee { plan: Scheduler.new(setups, rules, space) }
  referee.clear_disk()
  referee
}

fn fits(drive: Size, cartridge: Label) -> Bool { kinds[drive].has(cartridge.last_bytes(2)) }

fn is_move(job: Action?) -> Bool { job is some(:load(_) | :unload) }

fn Referee.is_on_shelf(self, cartridge: Label) -> Bool {
  @bays.all(bay => bay.cartridge != cartridge)
}

fn Referee.is_coming_out(self, cartridge: Label) -> Bool {
  @bays.any(bay => bay.cartridge == cartridge and bay.job == :unload)
}

// The requests that nothing stops the drive from fetching, once the arm is free.
fn Referee.on_offer(self, drive: Size) -> List<Request> {
  @wanted.map(each => each.request).filter(request => {
    fits(drive, request.cartridge)
      and (@is_on_shelf(request.cartridge) or @is_coming_out(request.cartridge))
      and not @wanted.any(other => {
        other.request.cartridge == request.cartridge
          and other.request.asked_at <= request.asked_at
          and other.failed_on.has(drive)
      })
  })
}

fn Referee.overdue_for(self, drive: Size) -> List<Request> {
  @on_offer(drive).filter(request => @now - request.asked_at >= overdue_after)
}

// What the drive could read from the cartridge that it has.
fn Referee.readable(self, drive: Size) -> List<Request> {
  @wanted
    .filter(each => @bays[drive].cartridge == each.request.cartridge)
    .filter(each => not each.failed_on.has(drive))
    .map(each => each.request)
}

fn Referee.room(self) -> Int {
  space - @on_disk - @bays.sum(bay => if bay.job is some(:read(other)) { other.size } else { 0 })
}

// A free drive turns to a cartridge only if no older one is overdue.
fn Referee.check_turn(self, drive: Size, cartridge: Label) {
  own = @wanted.map(each => each.request).filter(request => request.cartridge == cartridge)
  expect not own.is_empty()
  for other in @overdue_for(drive) {
    expect own.any(request => request.asked_at <= other.asked_at)
  }
}

fn Referee.check_load(self, drive: Size, cartridge: Label) {
  expect @bays[drive].is_surely_empty and fits(drive, cartridge) and @is_on_shelf(cartridge)
  @check_turn(drive, cartridge)
}

fn Referee.check_read(self, drive: Size, request: Request) {
  bay = @bays[drive]
  expect bay.cartridge == request.cartridge
  expect request.size <= @room()
  match bay.pass {
    :under_way => expect request.position > bay.head
    :over => @check_turn(drive, request.cartridge)
    :unknown => {}
  }

  from = if request.position > bay.head { bay.head } else { -1 }
  positions = @readable(drive).map(each => each.position)
  expect positions.filter(position => position > from).min() == request.position
}

fn Referee.start(edit self, job: Job) {
  expect @bays[job.drive].job is none
  if is_move(job.action) { expect not @bays.any(bay => is_move(bay.job)) }
  if @is_draining or @bays[job.drive].owes_unload { expect job.action is :unload }
  if @bays[job.drive].is_down {
    expect job.action is :unload and @bays[job.drive].cartridge is not none
  }

  match job.action {
    :load(cartridge) => {
      @check_load(job.drive, cartridge)
      @bays[job.drive].cartridge = cartridge
      @bays[job.drive].head = -1
      @bays[job.drive].is_surely_empty = false
    }
    :read(request) => {
      @check_read(job.drive, request)
      @bays[job.drive].head = request.position
      @bays[job.drive].is_read_cancelled = false
    }
    :unload => @bays[job.drive].owes_unload = false
  }

  @bays[job.drive].job = job.action
}

fn Referee.start_jobs(edit self) {
  // A pass is over once its drive has no job, and nothing lies ahead.
  for drive in 0..3 {
    if @bays[drive].job is none and @bays[drive].pass is :under_way and not @has_work_ahead(drive) {
      @bays[drive].pass = :over
    }
  }

  while @plan.next_job(@now) is some(job) { @start(job) }
  if not @is_draining { @check_idle_drives() }
}

fn Referee.has_work_ahead(self, drive: Size) -> Bool {
  @readable(drive).any(request => request.position > @bays[drive].head)
}

fn Referee.check_idle_drives(edit self) {
  is_arm_free = not @bays.any(bay => is_move(bay.job))
  is_short_of_space = [0, 1, 2].any(drive => {
    @bays[drive].job is none and @readable(drive).any(request => request.size > @room())
  })

  for drive in 0..3 {
    bay = @bays[drive]
    if bay.job is not none { continue }
    if bay.is_down or bay.owes_unload {
      // If the arm is free, it has had any unload that it needs.
      if is_arm_free and @now >= bay.may_rest_until { expect bay.is_down and bay.cartridge is none }
      continue
    }

    if is_short_of_space and not @readable(drive).is_empty() {
      if bay.pass is :over { @bays[drive].pass = :unknown }
      continue
    }

    // A pass doesn't stop while its files fit.
    expect bay.pass is not :under_way
    @bays[drive].pass = :over
    if not is_arm_free or @now < bay.may_rest_until { continue }

    // An empty drive takes any work, and one that has a tape gives it up for an overdue cartridge.
    expect @overdue_for(drive).is_empty()
    if bay.cartridge is none { expect @on_offer(drive).is_empty() }
  }
}

fn is_hopeless(wanted: Wanted) -> Bool {
  wanted.failed_reads >= 2
    or [0, 1, 2].all(
      drive => wanted.failed_on.has(drive) or not fits(drive, wanted.request.cartridge)
    )
}

fn Referee.end_job(edit self, drive: Size, outcome: Outcome) {
  action = @bays[drive].job.take() else return
  is_blamed = outcome is :failed(_) and not @is_draining
  must_rest = outcome is :unavailable(_) or (action is :unload and outcome is not :done)
  if must_rest { @bays[drive].may_rest_until = @now + longest_rest }
  goes_on = match action {
    :load(_) => outcome is :done
    :read(_) => not must_rest
    :unload => false
  }

  @bays[drive].pass = if goes_on { :under_way } else { :over }

  var landed = List<Text>()
  match action {
    :load(cartridge) => {
      if outcome is :unavailable(_) | :called_off { @bays[drive].cartridge = none }
      for edit each in @wanted {
        if is_blamed and each.request.cartridge == cartridge { each.failed_on.push(drive) }
      }
    }
    :read(request) if @bays[drive].is_read_cancelled => {
      if outcome is :done { @on_disk += request.size }  // Only the next count frees it.
    }
    :read(request) => {
      index = @wanted.find_where(each => each.request.name() == request.name()) else panic("asked")
      if is_blamed {
        @wanted[index].failed_on.push(drive)
        @wanted[index].failed_reads += 1

        // A first failed read gets its retry, whatever loads failed before it.
        if @wanted[index].failed_reads == 1 and is_hopeless(@wanted[index]) {
          @wanted[index].failed_on = [drive]
        }
      } else if outcome is :done {
        @on_disk += request.size
        landed.push(@wanted.remove(index).request.name())
      }
    }
    :unload => if outcome is :done {
      @bays[drive].cartridge = none
      @bays[drive].is_surely_empty = not @bays[drive].owes_unload
    }
  }

  verdicts = @plan.finish(drive, outcome, @now, Stint { roster_id: 1, times_up: 0 })
  expect verdicts.filter_map(each => if each is :landed(r) { r.name() } else { none }) == landed
  expect verdicts.filter_map(each => if each is :given_up(r) { r.name() } else { none }).sorted()
    == @wanted.filter(is_hopeless).map(each => each.request.name()).sorted()
  @wanted.retain(each => not is_hopeless(each))
}

fn Referee.ask(edit self) {
  cartridge = labels[Sim.below(labels.size)]
  request = Request {
    cartridge,
    position: Sim.below(6),
    size: Sim.below(space + 1),
    asked_at: @now,
  }

  if @wanted.any(each => each.request.name() == request.name()) { return }
  @plan.add(request)
  @wanted.push(Wanted { request })
}

// Half of the time, the file is asked for again at once.
fn Referee.cancel(edit self) {
  if @wanted.is_empty() { return }
  request = @wanted.remove(Sim.below(@wanted.size)).request
  @plan.cancel(request.cartridge, request.position)
  for edit bay in @bays {
    if bay.job is some(:read(read)) and read.name() == request.name() {
      bay.is_read_cancelled = true
    }
  }

  if Sim.below(2) == 0 { return }
  @now += 1ms
  again = Request { ..request, size: Sim.below(space + 1), asked_at: @now, failures: [] }
  @plan.add(again)
  @wanted.push(Wanted { request: again })
}

fn Referee.clear_disk(edit self) {
  @on_disk = 0
  @plan.set_landed(0)
}

fn Referee.switch(edit self, drive: Size) {
  edit bay = @bays[drive]
  bay.is_down = not bay.is_down
  bay.owes_unload = true
  if bay.is_down {
    @plan.take_down(drive)
  } else {
    bay.is_surely_empty = false
    bay.may_rest_until = @now
    @plan.put_up(drive)
  }
}

fn Referee.empty_by_hand(edit self, drive: Size) {
  if not @bays[drive].is_down or @bays[drive].job is not none { return }
  @bays[drive].cartridge = none
  @plan.mark_emptied(drive)
}

fn Referee.play(edit self, steps: u8) {
  has_repairs = Sim.below(2) == 1
  has_cancellations = Sim.below(2) == 1
  for _ in 0..steps {
    if has_cancellations and Sim.below(10) == 0 { @cancel() }
    if has_repairs and Sim.below(10) == 0 { @switch(Sim.below(3)) }
    if has_repairs and Sim.below(10) == 0 { @empty_by_hand(Sim.below(3)) }
    if has_cancellations and Sim.below(20) == 0 { @end_job(Sim.below(3), :called_off) }
    match Sim.below(20) {
      0..=4 => @ask()
      5..=12 => @end_job(Sim.below(3), :done)
      13..=14 => @end_job(Sim.below(3), :failed("no good"))
      15 => @end_job(Sim.below(3), :unavailable("offline"))
      16..=17 => @clear_disk()
      else => @now += 1m * Sim.below(40)
    }

    @start_jobs()
  }
}

// The library works, and people take their files away.
fn Referee.play_good_round(edit self) {
  for drive in 0..3 { @end_job(drive, :done) }
  @clear_disk()
  @now += 5m
  @start_jobs()
}

fn Referee.drain(edit self) {
  @plan.drain()
  @is_draining = true
}

fn Referee.check_kept(self) {
  kept = labels.flat_map(label => @plan.waiting.all_on(label))
  expect kept.map(request => request.name()).sorted()
    == @wanted.map(each => each.request.name()).sorted()
}

test "the rules hold on a bad day, and every request ends once it's over" (steps: u8) {
  var referee = Referee()
  referee.play(steps)
  for drive in 0..3 {
    if referee.bays[drive].is_down { referee.switch(drive) }
  }

  for _ in 0..200 { referee.play_good_round() }
  expect referee.wanted.is_empty() and referee.plan.waiting.is_empty()
}

test "a drain at any time empties every drive, and keeps every unread request" (steps: u8) {
  var referee = Referee()
  referee.play(steps)
  referee.drain()
  for _ in 0..5 { referee.play_good_round() }
  expect referee.plan.is_drained() and referee.bays.all(bay => bay.counts_as_empty())
  referee.check_kept()
}

test "a drain in which jobs fail ends, and knows which drives it emptied" (steps: u8) {
  var referee = Referee()
  referee.play(steps)
  referee.drain()
  for _ in 0..5 {
    for drive in 0..3 {
      referee.start_jobs()
      referee.end_job(drive, sim.one_of([Outcome.done, :failed("no good"), :unavailable("off")]))
    }
  }

  expect referee.plan.is_drained() and referee.bays.all(bay => bay.job is none)
  expect referee.plan.drives.map(drive => drive.counts_as_empty())
    == referee.bays.map(bay => bay.counts_as_empty())
  referee.check_kept()
}
