// Keeps each request's standing in step with waiting/ and cancelled/.
part of worker

fn Worker.inherit(edit self) {
  names = @records.waiting_names()

  // If it were left for later, an old notice would make its file's next request look new.
  @follow_cancellations()
  @standings = Map.of(names, name => (copy name, Standing.inherited))
}

// Looks for new requests and freed space. It lists the folders, since a watch would miss what other
// machines do to a shared one.
fn Worker.scan(edit self) {
  claim before Scheduler.set_landed(_, bytes) {
    last Spool.usage returned counted and counted.bytes == bytes
  }

  began = Clock.monotonic()
  usage = @records.usage(expected: @plan.landed)
  @plan.set_landed(usage.bytes)
  names = @records.waiting_names()
  listing_time = Clock.monotonic() - began

  @log_uncounted(usage.uncounted_folders)
  @follow_cancellations()
  @forget_withdrawn(names)
  for name in names {
    if @standings.get(name) is some(standing) and not standing.is_unjudged() { continue }
    @admit(name) catch spool.Cancelled(_) {}  // Its notice is followed before the next job.
    _ = tasks.yield_now()  // Keeps the drives streaming during a flood of requests.
  }

  @next_scan = Clock.monotonic() + max(1s, listing_time * 10)
}

fn Worker.log_uncounted(edit self, take folders: Set<Text>) {
  for folder in folders.difference(@uncounted_folders) {
    Log.line("can't look into {folder}, so it counts as empty")
  }

  @uncounted_folders = folders
}

// Forgets the records that someone has removed by hand, unless the scheduler has them.
fn Worker.forget_withdrawn(edit self, names: [Text]) {
  if @standings.all((_, standing) => standing.is_with_scheduler()) { return }
  on_record = Set.of(names)
  @standings.retain((name, standing) => standing.is_with_scheduler() or on_record.has(name))
}

// Forgets each cancelled request, so that a scan takes any record of that name for a new one.
// Returns whether there were any.
fn Worker.follow_cancellations(edit self) -> ignorable Bool {
  claim before Spool.clear_notice(_, name) {
    last Scheduler.cancel(_, cartridge, position) returned _
      and requests.parse_name(name) == (cartridge, position)
  }

  var had_notices = false
  for name in @records.cancelled_names() {
    (cartridge, position) = requests.parse_name(name) else continue
    had_notices = true
    if @standings.swap_remove(name) is some(standing) and standing is not :inherited {
      log("{name} is cancelled")
    }

    @plan.cancel(cartridge, position)
    @records.clear_notice(name)
    _ = tasks.yield_now()  // Keeps the drives streaming while a long list is cancelled.
  }

  had_notices
}

fn Worker.admit(edit self, name: Str) {
  claim before Spool.confirm_landed(_, asked) {
    any Spool.occupant(_, request) returned found {
      request == asked and found is some(stat) and stat.kind is :file and stat.size == asked.size
    }
  }

  // A request from before the start is reported only for what has its name in files/.
  claim before Spool.report(_, asked, _) {
    not is_from_before_start((old @standings).get(name))
      or any Spool.occupant(_, request) returned found { request == asked and found is not none }
  }

  // Only such a request is ruled out, and then it's neither ended nor given to the scheduler.
  claim if is_ruled_out(@standings.get(name)) and not is_ruled_out((old @standings).get(name)) {
    is_from_before_start((old @standings).get(name))
      and identical(@plan, old @plan)
      and Spool.report never called
      and Spool.confirm_landed never called
  }

  is_inherited = @standings.get(name) is some(:inherited | :unreadable(true))
  var request = @records.read_record(name) catch e {
    // It may have been cancelled since the listing.
    if e is io.Error { reason: :missing, .. } and not @records.has_record(name) { return }
    if @standings.get(name) is not some(:unreadable(_)) {
      Log.line("skipping the record {name}: {e}")
    }

    @standings[name] = :unreadable(is_inherited)
    return
  }

  @standings.swap_remove(name)
  if @records.occupant(request) is some(stat) {
    if stat.kind is not :file {
      return @report(request, "its name in files/ is taken by something that isn't a file")
    }

    if stat.size != request.size {
      return @report(request, "the file has landed, with {stat.size} bytes")
    }

    @records.confirm_landed(request)
    return log("{name} has already landed")
  }

  // A request from a clock that's ahead would otherwise not start to age until this one caught up.
  request.asked_at = min(request.asked_at, Clock.now())
  @schedule(request) catch ruling {
    // If it's from before the start, it may be this run's options that are wrong.
    if is_inherited { @rule_out(ruling) } else { @report(request, ruling.misfit.message) }
  }
}

// Gives the request to the scheduler, without the failures that repairs have wiped out.
fn Worker.schedule(edit self, on_record: Request) {
  request = @roster.forgive(on_record)
  @plan.add(request) catch misfit { fail RuledOut { request, misfit } }
  @standings[request.name()] = :scheduled
  @review_obstacle(request)
}

fn Worker.rule_out(edit self, take ruling: RuledOut) {
  name = ruling.request.name()
  is_logged = @standings.get(name) is some(:ruled_out(earlier)) and earlier.misfit == ruling.misfit
  if not is_logged { log("{name} is held: {ruling.misfit.message}") }
  @standings[name] = :ruled_out(Frozen.of(ruling))
}

fn Worker.review_obstacles(edit self) {
  for cartridge in @plan.waiting.cartridges() {
    for request in @plan.waiting.all_on(cartridge) { @review_obstacle(request) }
  }
}

// Marks a request that the scheduler has as blocked, or as no longer blocked.
fn Worker.review_obstacle(edit self, request: Request) {
  claim @has_ruled_out_no_more(old self)

  // It's too late to serve what's held, so that still has to count in the exit code.
  if @plan.is_draining { return }

  name = request.name()
  if @plan.obstacle_to(request) is some(obstacle) {
    is_logged = @standings.get(name) is some(:blocked(earlier)) and earlier == obstacle
    if not is_logged { log("{name} is held: {obstacle}") }
    @standings[name] = :blocked(obstacle)
  } else {
    @standings[name] = :scheduled
  }
}

spec fn is_from_before_start(standing: Standing?) -> Bool {
  standing is some(:inherited | :unreadable(true))
}

spec fn is_ruled_out(standing: Standing?) -> Bool { standing is some(:ruled_out(_)) }

spec fn Worker.has_ruled_out_no_more(self, before: Worker) -> Bool {
  every name: Text {
    if is_ruled_out(@standings.get(name)) { is_ruled_out(before.standings.get(name)) }
  }
}
