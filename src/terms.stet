// The words that the scheduler's claims are written in. They come from the rules in NOTES.md, and
// call none of the code that they judge, so that one slip can't change both.
part of scheduler

spec fn reads_kind(setup: Setup, cartridge: Label) -> Bool {
  any kind in setup.kinds { cartridge.ends_with(kind) }
}

spec fn has_failed_on(request: Request, drive: Text) -> Bool {
  any failure in request.failures { failure.drive == drive }
}

spec fn may_try(setup: Setup, request: Request) -> Bool {
  reads_kind(setup, request.cartridge) and not has_failed_on(request, setup.name)
}

spec fn lies_ahead(mount: Mount, request: Request) -> Bool {
  request.cartridge == mount.cartridge
    and not (mount.last_read is some(head) and request.position <= head)
}

// The cartridge that's in the drive, or on its way in or out.
spec fn tape_in(drive: Drive) -> Label? {
  match drive.state {
    :empty => none
    :loading(cartridge) => cartridge
    :in_pass(Mount { cartridge, .. }) | :idle(Mount { cartridge, .. }) => cartridge
    :reading(Request { cartridge, .. }) => cartridge
    :to_unload(cartridge) | :unloading(cartridge) | :stuck(cartridge) => cartridge
  }
}

spec fn has_arm(drive: Drive) -> Bool { drive.state is :loading(_) | :unloading(_) }

spec fn Scheduler.is_arm_idle(self) -> Bool {
  every drive in @drives { not has_arm(drive) }
}

spec fn Scheduler.committed(self) -> Int {
  @landed + @drives.sum(drive => if drive.state is :reading(request) { request.size } else { 0 })
}

// The request waits ahead of the drive's head, and the drive hasn't failed at it.
spec fn Scheduler.is_in_path(self, drive: Drive, request: Request) -> Bool {
  drive.state is :in_pass(mount)
    and @waiting.holds(request)
    and lies_ahead(mount, request)
    and may_try(drive.setup, request)
}

spec fn Scheduler.is_next_read(self, drive: Drive, request: Request) -> Bool {
  @is_in_path(drive, request) and every other: Request {
    if @is_in_path(drive, other) { request.position <= other.position }
  }
}

spec fn is_available(drive: Drive) -> Bool {
  drive.rests_until is none and drive.state is :empty | :idle(_)
}

spec fn Scheduler.has_ended_rests(self, now: Moment) -> Bool {
  every drive in @drives {
    if drive.rests_until is some(end) { now < end }
  }
}

spec fn Scheduler.has_way_on(self, drive: Drive) -> Bool {
  drive.state is not :in_pass(_) or any request: Request { @is_in_path(drive, request) }
}

// No drive is kept from being available by a rest that's over, or a pass that has nothing ahead.
spec fn Scheduler.is_up_to_date(self, now: Moment) -> Bool {
  @has_ended_rests(now) and every drive in @drives { @has_way_on(drive) }
}

// The request's cartridge is in no other drive, and this one could read the request, and all the
// older ones there.
spec fn Scheduler.suits(self, index: Int, request: Request) -> Bool {
  0 <= index < @drives.size
    and @waiting.holds(request)
    and every other: Request {
      if @waiting.holds(other)
          and other.cartridge == request.cartridge
          and other.asked_at <= request.asked_at {
        may_try(@drives[index].setup, other)
      }
    }
    and every i in 0..@drives.size { i == index or tape_in(@drives[i]) != request.cartridge }
}

spec fn Scheduler.could_take(self, index: Int, request: Request) -> Bool {
  @suits(index, request) and is_available(@drives[index])
}

spec fn Scheduler.is_owed(self, index: Int, request: Request, now: Moment) -> Bool {
  @could_take(index, request) and now - request.asked_at >= @policy.overdue_after
}

spec fn Scheduler.owes_nothing(self, now: Moment) -> Bool {
  every index in 0..@drives.size {
    every request: Request { not @is_owed(index, request, now) }
  }
}

spec fn Scheduler.is_possible(self, offer: Offer) -> Bool {
  cartridge = offer.demand.oldest.cartridge
  offer.drive < @drives.size
    and is_available(@drives[offer.drive])
    and @waiting.holds(offer.demand.oldest)
    and may_try(@drives[offer.drive].setup, offer.demand.oldest)
    and every i in 0..@drives.size { i == offer.drive or tape_in(@drives[i]) != cartridge }
    and match offer.approach {
      :carry_on | :rewind =>
        @drives[offer.drive].state is :idle(mount) and mount.cartridge == cartridge
      :load => @drives[offer.drive].state is :empty
      :change => @drives[offer.drive].state is :idle(mount) and mount.cartridge != cartridge
    }
}

spec fn Scheduler.can_start(self, offer: Offer) -> Bool {
  @is_possible(offer) and (@is_arm_idle() or offer.approach is :carry_on | :rewind)
}

// The offer passes over no older cartridge that's overdue, either for its drive or for the arm.
spec fn Scheduler.may_accept(self, offer: Offer, now: Moment) -> Bool {
  @can_start(offer) and every index in 0..@drives.size {
    every request: Request {
      if @is_owed(index, request, now) and (index == offer.drive or @is_arm_idle()) {
        offer.demand.oldest.asked_at <= request.asked_at
      }
    }
  }
}
