// Decides what each drive and the arm do next. It's given the time and each job's outcome, and does
// no input or output itself.
import ./backlog { Backlog }
import ./drives { Drive, Mount, Setup, State }
import ./policy { Approach, Offer, Policy }
import ./requests { FileSize, Label, Request }

pub type Action = load(Label) | read(Request) | unload

// Something for the library to do. A drive has one job at a time.
pub data Job { drive: Size, action: Action }

pub type Scheduler {
  policy: Policy,
  space: FileSize,   // The most that landed files and reads in progress may take together.
  landed: i128 = 0,  // What the landed files take. It's too high if some were removed since.
  pub readonly drives: List<Drive>,
  pub readonly waiting: Backlog = Backlog.new(),
}

pub fn Scheduler.new(setups: [Setup], rules: Policy, space: FileSize) -> Scheduler {
  Scheduler { policy: rules, space, drives: setups.map(setup => Drive { setup }) }
}

pub table Refusal | message: Str {
  no_drive        | "no drive reads this kind of cartridge"
  too_large       | "the file is larger than all of the disk space"
}

// Refuses a request that could never be read, since it would hold up others forever.
pub fn Scheduler.add(edit self, take request: Request) {
  if not @drives.any(drive => drive.setup.is_compatible(request.cartridge)) {
    fail Refusal.no_drive
  }

  if request.size > @space { fail Refusal.too_large }
  @waiting.put(request)
}

pub fn Scheduler.set_landed(edit self, bytes: i128) { @landed = bytes }

// Returns a job to start now, and takes it as started. Call it until it returns none.
pub fn Scheduler.next_job(edit self, now: Moment) -> Job? {
  loop {
    @end_passes()
    if (@start_read(now) else @start_unload()) is some(job) { return job }

    offer = try @best_offer(now)
    if @accept(offer) is some(job) { return job }
  }
}

// Records that the drive's job is done.
pub fn Scheduler.finish(edit self, index: Size) {
  edit drive = @drives[index]
  drive.state = match drive.state {
    :loading(cartridge) => :in_pass(Mount { cartridge })
    :reading(request) => {
      @waiting.remove(request)
      @landed += request.size
      :in_pass(Mount { cartridge: request.cartridge, last_read: request.position })
    }
    :unloading(_) => :empty
    :empty | :in_pass(_) | :idle(_) | :to_unload(_) => panic("the drive has a job")
  }
}

fn Scheduler.is_arm_free(self) -> Bool { not @drives.any(drive => drive.state.uses_arm()) }

// The request that a drive in the middle of a pass should read next.
fn Scheduler.next_in_pass(self, drive: Drive) -> Request? {
  :in_pass(mount) = drive.state else return none
  @waiting.first_where(mount.cartridge, request => mount.is_ahead(request))
}

fn Scheduler.end_passes(edit self) {
  for index in 0..@drives.size {
    if @drives[index].state is :in_pass(mount) and @next_in_pass(@drives[index]) is none {
      @drives[index].state = :idle(mount)
    }
  }
}

// The read that each drive in the middle of a pass needs next, oldest first. Once `next_job` has
// returned none, these are the reads that are waiting for disk space.
pub fn Scheduler.next_reads(self) -> List<(Size, Request)> {
  var reads = List<(Size, Request)>()
  for index, drive in @drives {
    if @next_in_pass(drive) is some(request) { reads.push((index, request)) }
  }

  reads.sorted_by(((_, request)) => request.asked_at)
}

fn Scheduler.has_room_for(self, request: Request) -> Bool {
  @landed + @drives.sum(drive => i128(drive.state.reserved())) + request.size <= @space
}

// A drive waits for space and doesn't skip the file, since it would have to wind back for it.
fn Scheduler.start_read(edit self, now: Moment) -> Job? {
  for (index, request) in @next_reads() {
    if @has_room_for(request) {
      @drives[index].state = :reading(request)
      return Job { drive: index, action: :read(request) }
    }

    // Otherwise small files could take the space as it comes free, and a large one never get it.
    if @policy.is_overdue(request, now) { break }
  }

  none
}

// These come before any load, since the cartridge that comes out may be the next one wanted.
fn Scheduler.start_unload(edit self) -> Job? {
  if not @is_arm_free() { return none }
  index = try @drives.find_where(drive => drive.state is :to_unload(_))
  @drives[index].state = :unloading(@drives[index].state.cartridge())
  Job { drive: index, action: :unload }
}

// The pass that the drive could make over the cartridge, if it's free to make one.
fn Scheduler.offer(self, index: Size, cartridge: Label) -> Offer? {
  drive = @drives[index]
  if drive.state is not (:empty | :idle(_)) { return none }
  if not drive.setup.is_compatible(cartridge) { return none }

  is_own = drive.state.cartridge() == cartridge
  if not is_own and @drives.any(other => other.state.cartridge() == cartridge) { return none }

  demand = try @waiting.demand(cartridge, _ => true)
  approach: Approach = match drive.state {
    :idle(mount) if is_own => if mount.is_ahead(demand.oldest) { :carry_on } else { :rewind }
    :idle(_) => :change
    else => :load
  }

  Offer { drive: index, approach, demand }
}

// What the drive should do next, if it's free and anything is worth doing.
fn Scheduler.choice(self, index: Size, now: Moment) -> Offer? {
  @policy.choose(@waiting.cartridges().filter_map(cartridge => @offer(index, cartridge)), now)
}

// The best of the drives' choices that can start now. A drive whose choice needs the arm waits for
// it, and doesn't settle for its own cartridge, which could keep an overdue one waiting.
fn Scheduler.best_offer(self, now: Moment) -> Offer? {
  var choices = List<Offer>()
  for index in 0..@drives.size {
    offer = @choice(index, now) else continue
    if @is_arm_free() or not offer.approach.needs_arm() { choices.push(offer) }
  }

  @policy.choose(choices, now)
}

// Returns the arm's job, if the offer needs one. A change only unloads the drive. What goes in is
// chosen afresh once it's empty, since by then another cartridge may be overdue.
fn Scheduler.accept(edit self, offer: Offer) -> Job? {
  edit state = @drives[offer.drive].state
  cartridge = offer.demand.oldest.cartridge
  match offer.approach {
    :carry_on => {
      :idle(mount) = state else panic("the drive has the cartridge")
      state = :in_pass(mount)
      none
    }
    :rewind => {
      state = :in_pass(Mount { cartridge })
      none
    }
    :load => {
      state = :loading(cartridge)
      Job { drive: offer.drive, action: :load(cartridge) }
    }
    :change => {
      state = :unloading(state.cartridge())
      Job { drive: offer.drive, action: :unload }
    }
  }
}
