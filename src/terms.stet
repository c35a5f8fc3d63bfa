// The words that the scheduler's claims are written in. They come from the rules in NOTES.md, and
// call none of the code that they judge, so that one slip can't change both.
part of scheduler

spec fn reads_kind(setup: Setup, cartridge: Label) -> Bool {
  any kind in setup.kinds { cartridge.ends_with(kind) }
}

spec fn has_failed_on(request: Request, drive: Text) -> Bool {
  any failure in request.failures { failure.drive == drive }
}

spec fn may_try(setup: Setup, request: Request) -> Bool {
  reads_kind(setup, request.cartridge) and not has_failed_on(request, setup.name)
}

spec fn lies_ahead(mount: Mount, request: Request) -> Bool {
  request.cartridge == mount.cartridge
    and not (mount.last_read is some(head) and request.position <= head)
}

// The cartridge that's in the drive, or on its way in or out.
spec fn tape_in(drive: Drive) -> Label? {
  match drive.state {
    :empty => none
    :loading(cartridge) => cartridge
    :in_pass(Mount { cartridge, .. }) | :idle(Mount { cartridge, .. }) => cartridge
    :reading(Request { cartridge, .. }) => cartridge
    :to_unload(cartridge) | :unloading(cartridge) | :stuck(cartridge) => cartridge
  }
}

spec fn job_of(drive: Drive) -> Action? {
  match drive.state {
    :loading(cartridge) => :load(cartridge)
    :reading(request) => :read(request)
    :unloading(_) => :unload
    else => none
  }
}

// It's down, with no job and no cartridge on record.
spec fn is_left_alone(drive: Drive) -> Bool {
  drive.duty is :down
    and job_of(drive) is none
    and tape_in(drive) is none
    and not drive.has_disputed_tape
}

// How many jobs have yet to end before a drain is done with the drive.
spec fn jobs_to_drain(drive: Drive) -> Int {
  match drive.state {
    :loading(_) | :reading(_) => 2
    :unloading(_) => if drive.duty is :back_up { 2 } else { 1 }
    :to_unload(_) => if is_left_alone(drive) { 0 } else { 1 }
    :in_pass(_) | :idle(_) => 1
    :empty | :stuck(_) => 0
  }
}

spec fn has_arm(drive: Drive) -> Bool { drive.state is :loading(_) | :unloading(_) }

spec fn Scheduler.is_arm_idle(self) -> Bool {
  every drive in @drives { not has_arm(drive) }
}

spec fn Scheduler.has_put_unloads_first(self) -> Bool {
  not @is_arm_idle()
    or every drive in @drives { drive.state is not :to_unload(_) or is_left_alone(drive) }
}

spec fn Scheduler.is_set_up_as(self, before: Scheduler) -> Bool {
  @policy == before.policy
    and @space == before.space
    and @absent == before.absent
    and @drives.size == before.drives.size
    and every i in 0..@drives.size { @drives[i].setup == before.drives[i].setup }
}

// The drive has the same job, cartridge and duty, and is empty only if it was.
spec fn is_as_it_was(drive: Drive, before: Drive) -> Bool {
  job_of(drive) == job_of(before)
    and tape_in(drive) == tape_in(before)
    and (drive.state is :empty) == (before.state is :empty)
    and drive.duty == before.duty
    and drive.has_disputed_tape == before.has_disputed_tape
}

// The drive had no other job, and only a load changes its cartridge. Unless it's up, the job is an
// unload, and only that makes a drive that's back up fit for use.
spec fn has_begun(drive: Drive, before: Drive, action: Action) -> Bool {
  job_of(before) is none
    and job_of(drive) == action
    and (before.duty is :up or (action is :unload and not is_left_alone(before)))
    and drive.duty == (if before.duty is :down { Duty.down } else { Duty.up })
    and if action is :load(_) { before.state is :empty } else { tape_in(drive) == tape_in(before) }
}

spec fn Scheduler.has_only_begun(self, before: Scheduler, started: Job?) -> Bool {
  @is_set_up_as(before)
    and (if started is some(job) { job.drive < @drives.size })
    and every i in 0..@drives.size {
      if started is some(job) and job.drive == i {
        has_begun(@drives[i], before.drives[i], job.action)
      } else {
        is_as_it_was(@drives[i], before.drives[i])
      }
    }
}

// Nothing has changed but this drive, which has the same job.
spec fn Scheduler.differs_only_in(self, before: Scheduler, index: Int) -> Bool {
  identical(self, Scheduler { ..before, drives: @drives })
    and @is_set_up_as(before)
    and every i in 0..@drives.size {
      job_of(@drives[i]) == job_of(before.drives[i])
        and (i == index or @drives[i] == before.drives[i])
    }
}

spec fn Scheduler.is_as_far_from_drained(self, before: Scheduler) -> Bool {
  @drives.size == before.drives.size
    and every i in 0..@drives.size { jobs_to_drain(@drives[i]) == jobs_to_drain(before.drives[i]) }
}

spec fn Scheduler.is_busy_or_drained(self) -> Bool {
  (any drive in @drives { job_of(drive) is not none })
    or every drive in @drives { jobs_to_drain(drive) == 0 }
}

spec fn Scheduler.committed(self) -> Int {
  @landed + @drives.sum(drive => if drive.state is :reading(request) { request.size } else { 0 })
}

// The request waits ahead of the drive's head, and the drive hasn't failed at it.
spec fn Scheduler.is_in_path(self, drive: Drive, request: Request) -> Bool {
  drive.state is :in_pass(mount)
    and @waiting.holds(request)
    and lies_ahead(mount, request)
    and may_try(drive.setup, request)
}

spec fn Scheduler.is_next_read(self, drive: Drive, request: Request) -> Bool {
  @is_in_path(drive, request) and every other: Request {
    if @is_in_path(drive, other) { request.position <= other.position }
  }
}

spec fn Scheduler.has_read_to_start(self) -> Bool {
  any drive in @drives {
    any request: Request { @is_in_path(drive, request) }
  }
}

spec fn Scheduler.only_waits_for_space(self) -> Bool {
  not @has_read_to_start() or any drive in @drives {
    any request: Request {
      @is_next_read(drive, request) and @committed() + request.size > @space
    }
  }
}

// A drive that had a request in its path has stayed where it was, or is reading the nearest.
spec fn Scheduler.has_kept_passes(self, before: Scheduler) -> Bool {
  every i in 0..min(@drives.size, before.drives.size) {
    every ahead: Request {
      if before.is_in_path(before.drives[i], ahead) {
        @drives[i].state == before.drives[i].state
          or (@drives[i].state is :reading(request)
            and before.is_next_read(before.drives[i], request))
      }
    }
  }
}

spec fn is_available(drive: Drive) -> Bool {
  drive.duty is :up and drive.rests_until is none and drive.state is :empty | :idle(_)
}

spec fn Scheduler.has_ended_rests(self, now: Moment) -> Bool {
  every drive in @drives {
    if drive.rests_until is some(end) { now < end }
  }
}

spec fn Scheduler.has_way_on(self, drive: Drive) -> Bool {
  drive.state is not :in_pass(_) or any request: Request { @is_in_path(drive, request) }
}

// No drive is kept from being available by a rest that's over, or a pass that has nothing ahead.
spec fn Scheduler.is_up_to_date(self, now: Moment) -> Bool {
  @has_ended_rests(now) and every drive in @drives { @has_way_on(drive) }
}

// The cartridge is in the drive or on its way in, and isn't due to come out.
spec fn keeps_tape(drive: Drive, cartridge: Label) -> Bool {
  tape_in(drive) == cartridge and drive.state is not :to_unload(_) | :unloading(_)
}

spec fn Scheduler.is_in_absent_drive(self, cartridge: Label) -> Bool {
  any drive in @absent { drive.cartridge == cartridge }
}

spec fn Scheduler.needs_down_drive(self, request: Request) -> Bool {
  every drive in @drives { drive.duty is :down or not may_try(drive.setup, request) }
}

// No other drive is keeping the request's cartridge, and this one could read the request, and all
// the older ones there that aren't held.
spec fn Scheduler.suits(self, index: Int, request: Request) -> Bool {
  0 <= index < @drives.size
    and @waiting.holds(request)
    and may_try(@drives[index].setup, request)
    and not @is_in_absent_drive(request.cartridge)
    and every other: Request {
      if @waiting.holds(other)
          and other.cartridge == request.cartridge
          and other.asked_at <= request.asked_at {
        may_try(@drives[index].setup, other) or @needs_down_drive(other)
      }
    }
    and every i in 0..@drives.size { i == index or not keeps_tape(@drives[i], request.cartridge) }
}

spec fn Scheduler.could_take(self, index: Int, request: Request) -> Bool {
  @suits(index, request) and is_available(@drives[index])
}

spec fn Scheduler.is_owed(self, index: Int, request: Request, now: Moment) -> Bool {
  @could_take(index, request) and now - request.asked_at >= @policy.overdue_after
}

spec fn Scheduler.owes_nothing(self, now: Moment) -> Bool {
  every index in 0..@drives.size {
    every request: Request { not @is_owed(index, request, now) }
  }
}

// No cartridge that's overdue, and suits this drive or an available one, has waited longer.
spec fn Scheduler.is_in_turn(self, index: Int, cartridge: Label, now: Moment) -> Bool {
  any oldest: Request {
    @waiting.holds(oldest) and oldest.cartridge == cartridge and every i in 0..@drives.size {
      every request: Request {
        if @suits(i, request)
            and (i == index or is_available(@drives[i]))
            and now - request.asked_at >= @policy.overdue_after {
          oldest.asked_at <= request.asked_at
        }
      }
    }
  }
}

spec fn Scheduler.is_possible(self, offer: Offer) -> Bool {
  cartridge = offer.demand.oldest.cartridge
  offer.drive < @drives.size
    and is_available(@drives[offer.drive])
    and @waiting.holds(offer.demand.oldest)
    and may_try(@drives[offer.drive].setup, offer.demand.oldest)
    and not @is_in_absent_drive(cartridge)
    and every i in 0..@drives.size { i == offer.drive or not keeps_tape(@drives[i], cartridge) }
    and match offer.approach {
      :carry_on | :rewind =>
        @drives[offer.drive].state is :idle(mount) and mount.cartridge == cartridge
      :load => @drives[offer.drive].state is :empty
      :change => @drives[offer.drive].state is :idle(mount) and mount.cartridge != cartridge
    }
}

spec fn Scheduler.can_start(self, offer: Offer) -> Bool {
  @is_possible(offer) and (@is_arm_idle() or offer.approach is :carry_on | :rewind)
}

// The offer passes over no older cartridge that's overdue, either for its drive or for the arm.
spec fn Scheduler.may_accept(self, offer: Offer, now: Moment) -> Bool {
  @can_start(offer) and every index in 0..@drives.size {
    every request: Request {
      if @is_owed(index, request, now) and (index == offer.drive or @is_arm_idle()) {
        offer.demand.oldest.asked_at <= request.asked_at
      }
    }
  }
}

spec fn subject_of(verdict: Verdict) -> Request {
  match verdict {
    :landed(request) | :try_again(request) | :given_up(request) => request
  }
}

spec fn Scheduler.keeps_others(self, before: Scheduler, request: Request) -> Bool {
  every other: Request {
    is_same_file(other, request) or @waiting.holds(other) == before.waiting.holds(other)
  }
}

spec fn Scheduler.has_no_new_files(self, before: Scheduler) -> Bool {
  every request: Request {
    if @waiting.holds(request) {
      any earlier: Request {
        before.waiting.holds(earlier) and is_same_file(earlier, request)
      }
    }
  }
}

// Each request that was waiting still is, or else has a verdict.
spec fn Scheduler.accounts_for(self, before: Scheduler, verdicts: [Verdict]) -> Bool {
  every request: Request {
    if before.waiting.holds(request) and not @waiting.holds(request) {
      any verdict in verdicts { is_same_file(subject_of(verdict), request) }
    }
  }
}

spec fn Scheduler.can_be_tried(self, request: Request) -> Bool {
  any drive in @drives { may_try(drive.setup, request) }
}

spec fn failed_reads_of(request: Request) -> Int {
  request.failures.count(failure => failure.step is :read)
}

// After a failure, a request is kept until two reads have failed, or no drive is left to try it.
spec fn Scheduler.is_fair(self, verdict: Verdict) -> Bool {
  match verdict {
    :try_again(request) =>
      @waiting.holds(request) and failed_reads_of(request) < 2 and @can_be_tried(request)
    :given_up(request) => failed_reads_of(request) >= 2 or not @can_be_tried(request)
    :landed(_) => false
  }
}

// No read of it has failed yet, whatever loads have, and another drive reads its kind.
spec fn Scheduler.is_owed_retry(self, request: Request, failed_on: Text) -> Bool {
  failed_reads_of(request) == 0 and any drive in @drives {
    drive.setup.name != failed_on and reads_kind(drive.setup, request.cartridge)
  }
}

// It's the same request, with its place in line, and one more failure. Only a first failed read may
// wipe out the earlier ones.
spec fn is_charged_once(
  charged: Request,
  request: Request,
  drive: Text,
  step: Step,
  stint: Stint?,
) -> Bool {
  charged == Request { ..request, failures: charged.failures }
    and charged.failures.last() is some(failure)
    and failure.drive == drive
    and failure.step == step
    and failure.stint == stint
    and (charged.failures == request.failures + [failure]
      or (charged.failures == [failure] and step is :read and failed_reads_of(request) == 0))
}

spec fn Scheduler.are_charged_for_load(
  self,
  verdicts: [Verdict],
  drive: Text,
  stint: Stint?,
) -> Bool {
  every verdict in verdicts {
    any request: Request {
      @waiting.holds(request) and is_charged_once(subject_of(verdict), request, drive, :load, stint)
    }
  }
}
