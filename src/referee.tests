// Plays random days at a library, and checks each job that the scheduler starts against the rules
// in NOTES.md. The referee keeps its own books, from the jobs and their outcomes alone.
import sim
import ./drives { Setup }
import ./policy { Policy }
import ./requests { Label, Request }
import ./scheduler { Action, Job, Outcome, Scheduler }

const space = 10
const overdue_after = 1h
const kinds: List<List<Label>> = [["L7", "L8"], ["L8"], ["L7", "L8"]]
const labels: List<Label> = ["AL7", "BL7", "CL8", "DL8", "EL8"]

type Bay {
  cartridge: Label? = none,
  head: Int = -1,
  job: Action? = none,
  had_trouble: Bool = false,
}

type Wanted { request: Request, failed_on: List<Size> = [], failed_reads: Int = 0 }

type Referee {
  plan: Scheduler,
  now: Moment = Moment.epoch(),
  bays: List<Bay> = [Bay {}, Bay {}, Bay {}],
  wanted: List<Wanted> = [],
  on_disk: Int = 0,
  is_draining: Bool = false,
}

fn Referee.new() -> Referee {
  setups = List.filled_by(3, i => Setup { name: "d{i}", kinds: kinds[i] })
  rules = Policy { overdue_after, change_time: 3m, rewind_time: 1m }
  var referee = Referee { plan: Scheduler.new(setups, rules, space) }
  referee.clear_disk()
  referee
}

fn fits(drive: Size, cartridge: Label) -> Bool { kinds[drive].has(cartridge.last_bytes(2)) }

fn is_move(job: Action?) -> Bool { job is some(:load(_) | :unload) }

fn Referee.is_on_shelf(self, cartridge: Label) -> Bool {
  @bays.all(bay => bay.cartridge != cartridge)
}

// The requests that nothing stops the drive from fetching.
fn Referee.on_offer(self, drive: Size) -> List<Request> {
  @wanted.map(each => each.request).filter(request => {
    fits(drive, request.cartridge)
      and @is_on_shelf(request.cartridge)
      and not @wanted.any(other => {
        other.request.cartridge == request.cartridge and other.failed_on.has(drive)
      })
  })
}

fn Referee.check_load(self, drive: Size, cartridge: Label) {
  expect @bays[drive].cartridge is none and fits(drive, cartridge) and @is_on_shelf(cartridge)
  own = @wanted.map(each => each.request).filter(request => request.cartridge == cartridge)
  expect not own.is_empty()
  for other in @on_offer(drive) {
    if @now - other.asked_at >= overdue_after {
      expect own.any(request => request.asked_at <= other.asked_at)
    }
  }
}

fn Referee.check_read(self, drive: Size, request: Request) {
  bay = @bays[drive]
  expect bay.cartridge == request.cartridge
  reserved = @bays.sum(each => if each.job is some(:read(other)) { other.size } else { 0 })
  expect @on_disk + reserved + request.size <= space

  from = if request.position > bay.head { bay.head } else { -1 }
  positions = @wanted
    .filter(each => each.request.cartridge == request.cartridge and not each.failed_on.has(drive))
    .map(each => each.request.position)
  expect positions.filter(position => position > from).min() == request.position
}

fn Referee.start(edit self, job: Job) {
  expect @bays[job.drive].job is none
  if is_move(job.action) { expect not @bays.any(bay => is_move(bay.job)) }
  if @is_draining { expect job.action is :unload }
  match job.action {
    :load(cartridge) => {
      @check_load(job.drive, cartridge)
      @bays[job.drive].cartridge = cartridge
      @bays[job.drive].head = -1
    }
    :read(request) => {
      @check_read(job.drive, request)
      @bays[job.drive].head = request.position
    }
    :unload => {}
  }

  @bays[job.drive].job = job.action
}

fn Referee.start_jobs(edit self) {
  while @plan.next_job(@now) is some(job) { @start(job) }
  if @is_draining or @bays.any(bay => is_move(bay.job)) { return }

  // The arm is free, so no sound drive stands empty while there's work for it.
  for drive, bay in @bays {
    if bay.cartridge is none and not bay.had_trouble { expect @on_offer(drive).is_empty() }
  }
}

fn is_hopeless(wanted: Wanted) -> Bool {
  wanted.failed_reads >= 2
    or [0, 1, 2].all(
      drive => wanted.failed_on.has(drive) or not fits(drive, wanted.request.cartridge)
    )
}

fn Referee.end_job(edit self, drive: Size, outcome: Outcome) {
  action = @bays[drive].job.take() else return
  is_blamed = outcome is :failed(_) and not @is_draining
  if outcome is not :done { @bays[drive].had_trouble = true }

  var landed = List<Text>()
  match action {
    :load(cartridge) => {
      if outcome is not :done and not is_blamed { @bays[drive].cartridge = none }
      for edit each in @wanted {
        if is_blamed and each.request.cartridge == cartridge { each.failed_on.push(drive) }
      }
    }
    :read(request) => {
      index = @wanted.find_where(each => each.request.name() == request.name()) else panic("asked")
      if is_blamed {
        @wanted[index].failed_on.push(drive)
        @wanted[index].failed_reads += 1

        // A first failed read gets its retry, whatever loads failed before it.
        if @wanted[index].failed_reads == 1 and is_hopeless(@wanted[index]) {
          @wanted[index].failed_on = [drive]
        }
      } else if outcome is :done {
        @on_disk += request.size
        landed.push(@wanted.remove(index).request.name())
      }
    }
    :unload => if outcome is :done { @bays[drive].cartridge = none }
  }

  verdicts = @plan.finish(drive, outcome, @now)
  expect verdicts.filter_map(each => if each is :landed(r) { r.name() } else { none }) == landed
  expect verdicts.filter_map(each => if each is :given_up(r) { r.name() } else { none }).sorted()
    == @wanted.filter(is_hopeless).map(each => each.request.name()).sorted()
  @wanted.retain(each => not is_hopeless(each))
}

fn Referee.ask(edit self) {
  cartridge = labels[Sim.below(labels.size)]
  request = Request {
    cartridge,
    position: Sim.below(6),
    size: Sim.below(space + 1),
    asked_at: @now,
  }

  if @wanted.any(each => each.request.name() == request.name()) { return }
  @plan.add(request)
  @wanted.push(Wanted { request })
}

fn Referee.clear_disk(edit self) {
  @on_disk = 0
  @plan.set_landed(0)
}

fn Referee.play(edit self, steps: u8) {
  for _ in 0..steps {
    match Sim.below(20) {
      0..=4 => @ask()
      5..=12 => @end_job(Sim.below(3), :done)
      13..=14 => @end_job(Sim.below(3), :failed("no good"))
      15 => @end_job(Sim.below(3), :unavailable("offline"))
      16..=17 => @clear_disk()
      else => @now += 1m * Sim.below(40)
    }

    @start_jobs()
  }
}

// The library works, and people take their files away.
fn Referee.play_good_round(edit self) {
  for drive in 0..3 { @end_job(drive, :done) }
  @clear_disk()
  @now += 5m
  @start_jobs()
}

test "the rules hold on a bad day, and every request ends once it's over" (steps: u8) {
  var referee = Referee()
  referee.play(steps)
  for _ in 0..200 { referee.play_good_round() }
  expect referee.wanted.is_empty() and referee.plan.waiting.is_empty()
}

test "a drain at any time empties every drive, and keeps every unread request" (steps: u8) {
  var referee = Referee()
  referee.play(steps)
  referee.plan.drain()
  referee.is_draining = true
  for _ in 0..5 { referee.play_good_round() }
  expect referee.plan.is_drained() and referee.bays.all(bay => bay.cartridge is none)

  kept = labels.flat_map(label => referee.plan.waiting.all_on(label))
  expect kept.map(request => request.name()).sorted()
    == referee.wanted.map(each => each.request.name()).sorted()
}
