// Follows the drives as they go down, are emptied and come back up. A repair wipes out its drive's
// earlier failures, which the worker can meet in four ways:
//
//   in a request that it has                 `forgive`
//   in a job that it hears of only later     `count_strikes` and `review_holds_after`
//   in a request that's about to be reported `confirm`
//   in a record that it reads later          `schedule`
part of worker

fn Worker.review_drives(edit self) {
  earlier = copy @roster
  @follow(@records.roster())
  for index in 0..@plan.drives.size {
    if @plan.drives[index].duty is :down or not @strikes.is_out(index) { continue }
    name = @plan.drives[index].setup.name
    latest = @records.note_down(name)
    @plan.take_down(index)
    log("{name} is down: {@strikes.count(index)} strikes")
    @follow(latest)
  }

  if @roster != earlier { @forgive() }
}

// Acts on what has changed in the roster since the last look.
fn Worker.follow(edit self, latest: Roster) {
  claim identical(@plan.waiting, old @plan.waiting) and @plan.drives.size == old @plan.drives.size

  // A drive is down if the roster says so, and comes up only if someone has put it up since.
  claim every i in 0..@plan.drives.size {
    if stays_down((old @plan.drives)[i], old @roster, latest) { @plan.drives[i].duty is :down }
  }

  for index in 0..@plan.drives.size {
    invariant every i in 0..@plan.drives.size {
      if i >= index {
        @plan.drives[i] == (old @plan.drives)[i]
      } else if stays_down((old @plan.drives)[i], old @roster, latest) {
        @plan.drives[i].duty is :down
      }
    }

    @follow_switches(index, latest)
  }

  @roster = latest
  for name in latest.emptied { @forget_emptied(name) }
}

spec fn stays_down(drive: Drive, earlier: Roster, latest: Roster) -> Bool {
  name = drive.setup.name
  latest.down.has(name) or (drive.duty is :down and latest.times_up(name) <= earlier.times_up(name))
}

fn Worker.follow_switches(edit self, index: Size, latest: Roster) {
  require index < @plan.drives.size
  claim identical(@plan.waiting, old @plan.waiting) and @plan.drives.size == old @plan.drives.size
  claim every i in 0..@plan.drives.size { i == index or @plan.drives[i] == (old @plan.drives)[i] }
  claim if stays_down((old @plan.drives)[index], @roster, latest) {
    @plan.drives[index].duty is :down
  }

  name = @plan.drives[index].setup.name
  for _ in @roster.times_up(name)..latest.times_up(name) {
    @take_down(index)
    @plan.put_up(index)
    @strikes.wipe(index)
    log("{name} is up")
  }

  if latest.down.has(name) { @take_down(index) }
}

fn Worker.take_down(edit self, index: Size) {
  if @plan.drives[index].duty is :down { return }
  @plan.take_down(index)
  log("{@plan.drives[index].setup.name} is down")
}

fn Worker.forget_emptied(edit self, name: Text) {
  claim identical(@plan.waiting, old @plan.waiting) and @plan.drives.size == old @plan.drives.size
  claim every i in 0..@plan.drives.size { @plan.drives[i].duty == (old @plan.drives)[i].duty }

  if @plan.drives.find_where(drive => drive.setup.name == name) is some(index) {
    if @plan.drives[index].state.has_job() { return }
    @plan.mark_emptied(index)
  } else {
    @plan.forget_absent(name)
  }

  @records.finish_emptying(name)
  log("{name} is empty")
}

// Drops the failures from before their drives' repairs, and then looks again at what's held. The
// records keep them, since each says which stint it's from.
fn Worker.forgive(edit self) {
  @plan.forgive(@roster)

  // It's too late to serve what's held, so that still has to count in the exit code.
  if @plan.is_draining { return }

  var forgiven = @standings.filter_map((name, standing) => {
    :ruled_out(ruling) = standing else return none
    if @roster.forgives_any(ruling.request) { (copy name, copy ruling) } else { none }
  })

  // Ties between cartridges go by the order of arrival, so use the same one as a scan.
  forgiven.sort_by(((name, _)) => name[..])
  for (_, earlier) in forgiven {
    @schedule(earlier.request) catch ruling { @rule_out(ruling) }
  }

  @review_obstacles()
}

// Whether the job failed on the other side of a repair from the worker's last look.
fn Worker.is_of_other_stint(self, ended: Ended) -> Bool {
  name = @plan.drives[ended.job.drive].setup.name
  ended.stint_at_failure is some(stint) and stint != @roster.stint_of(name)
}

fn Worker.count_strikes(edit self, ended: Ended) {
  if not @is_of_other_stint(ended) { @strikes.record(ended.job, ended.outcome) }
}

// The job's failure may have been wiped out already. And what a down drive was working on wasn't
// blocked until now.
fn Worker.review_holds_after(edit self, ended: Ended) {
  if @is_of_other_stint(ended) {
    @forgive()
  } else if @plan.drives[ended.job.drive].duty is :down {
    @review_obstacles()
  }
}

// Saving many verdicts takes a while, so the roster is read again before each report.
fn Worker.confirm(edit self, verdict: Verdict) -> Verdict {
  :given_up(request) = verdict else return verdict
  @plan.reconsider(request, @records.roster())
}
