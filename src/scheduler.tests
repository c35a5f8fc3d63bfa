// Each test tells a story, in which a step's answer is the jobs that start after it.
const usual = Policy { overdue_after: 1h, change_time: 3m, rewind_time: 1m }
const first_stint = Stint { roster_id: 1, times_up: 0 }

type Story { plan: Scheduler, now: Moment = Moment.epoch(), reported: List<Text> = [] }

// Begins once the drives have been emptied, as they are at every start.
fn Story.new(descriptions: [Str]) -> Story {
  setups = descriptions.map(text => Setup.read(text) else panic("it's a valid drive"))
  var story = Story { plan: Scheduler.new(setups, usual, 100) }
  story.plan.set_landed(0)
  for setup in setups {
    expect story.jobs() == "{setup.name} unload"
    _ = story.plan.finish(story.index_of(setup.name), :done, story.now, first_stint)
  }

  story
}

fn Story.index_of(self, name: Str) -> Size {
  @plan.drives.find_where(drive => drive.setup.name == name) else panic("there's such a drive")
}

fn Story.jobs(edit self) -> Text {
  var jobs = List<Text>()
  while @plan.next_job(@now) is some(job) {
    action = match job.action {
      :load(cartridge) => "load {cartridge}"
      :read(request) => "read {request.name()}"
      :unload => "unload"
    }

    jobs.push("{@plan.drives[job.drive].setup.name} {action}")
  }

  jobs.join(", ")
}

fn Story.ask(edit self, lines: [Str]) -> Text {
  for line in lines { @plan.add(requests.parse(line, @now)) }
  @jobs()
}

fn Story.cancel(edit self, cartridge: Label, position: Position) -> Text {
  @plan.cancel(cartridge, position)
  @jobs()
}

fn Story.end_job(edit self, drive: Str, outcome: Outcome) -> Text {
  for verdict in @plan.finish(@index_of(drive), outcome, @now, first_stint) {
    if verdict is :given_up(request) { @reported.push(request.name()) }
  }

  @jobs()
}

fn Story.done(edit self, drive: Str) -> Text { @end_job(drive, :done) }

fn Story.fault(edit self, drive: Str) -> Text { @end_job(drive, :failed("no good")) }

fn Story.leave_on_disk(edit self, bytes: Int) -> Text {
  @plan.set_landed(bytes)
  @jobs()
}

fn Story.drain(edit self) -> Text {
  @plan.drain()
  @jobs()
}

fn Story.down(edit self, drive: Str) -> Text {
  @plan.take_down(@index_of(drive))
  @jobs()
}

fn Story.up(edit self, drive: Str) -> Text {
  @plan.put_up(@index_of(drive))
  @jobs()
}

fn Story.wait(edit self, time: Duration) -> Text {
  @now += time
  @jobs()
}

test "a pass reads in position order, picks up what lies ahead, and comes back for the rest" {
  var story = Story(["d1=L8"])
  expect story.ask(["AL8 30 1", "AL8 10 1"]) == "d1 load AL8"
  expect story.done("d1") == "d1 read AL8.10"
  expect story.ask(["AL8 5 1", "AL8 20 1"]) == ""
  expect story.done("d1") == "d1 read AL8.20"
  expect story.done("d1") == "d1 read AL8.30"
  expect story.done("d1") == ""
  expect story.wait(1m) == "d1 read AL8.5"
  expect story.done("d1") == ""
  expect story.ask(["AL8 6 1"]) == "d1 read AL8.6"
}

test "drives read side by side, and take turns with the arm" {
  var story = Story(["d1=L8", "d2=L8"])
  expect story.ask(["AL8 1 1", "AL8 2 1", "BL8 1 1"]) == "d1 load AL8"
  expect story.done("d1") == "d1 read AL8.1, d2 load BL8"
  expect story.done("d2") == "d2 read BL8.1"
  expect story.done("d2") == ""
  expect story.wait(2h) == ""  // AL8 is overdue, but it has a drive.
}

test "a cartridge waits for a drive that can read it" {
  var story = Story(["old=L7", "new=L8"])
  expect story.ask(["AL8 1 1", "BL8 1 1"]) == "new load AL8"
  expect story.done("new") == "new read AL8.1"
  expect story.wait(2h) == ""
  expect story.done("new") == "new unload"
  expect story.done("new") == "new load BL8"
}

test "one change of tape empties one drive" {
  var story = Story(["d1=L8", "d2=L8"])
  _ = story.ask(["AL8 1 1", "BL8 1 1"])
  for drive in ["d1", "d2", "d1", "d2"] { _ = story.done(drive) }
  expect story.ask(["CL8 1 1"]) == ""
  expect story.wait(3m) == "d1 unload"
  expect story.done("d1") == "d1 load CL8"
  expect story.done("d1") == "d1 read CL8.1"
}

test "an overdue cartridge gets the next free drive, which waits for the arm to give it" {
  var story = Story(["d1=L8", "d2=L7"])
  _ = story.ask(["AL8 5 1"])
  expect story.done("d1") == "d1 read AL8.5"
  expect story.ask(["LATEL8 1 1"]) == ""
  expect story.wait(1h) == ""
  expect story.ask(["BL7 1 1", "AL8 1 1", "AL8 2 1"]) == "d2 load BL7"
  expect story.wait(59m) == ""
  expect story.done("d1") == ""
  expect story.ask(["AL8 9 1"]) == ""
  expect story.done("d2") == "d2 read BL7.1, d1 unload"
  expect story.done("d1") == "d1 load LATEL8"
}

test "a free drive waits for an overdue cartridge that's on its way out of another" {
  var story = Story(["d1=L8", "d2=L8"])
  _ = story.ask(["AL8 1 1", "BL8 1 1"])
  expect story.done("d1") == "d1 read AL8.1, d2 load BL8"
  expect story.done("d2") == "d2 read BL8.1" and story.done("d2") == ""
  expect story.wait(2h) == "" and story.fault("d1") == "d1 unload"
  expect story.ask(["BL8 2 1"]) == ""
  expect story.done("d1") == "d2 unload" and story.done("d2") == "d2 load AL8"
}

test "a read waits until the whole file fits, beside what has landed and what's being read" {
  var story = Story(["d1=L8", "d2=L8"])
  _ = story.ask(["AL8 1 60", "BL8 1 41"])
  expect story.done("d1") == "d1 read AL8.1, d2 load BL8"
  expect story.done("d2") == ""
  expect story.done("d1") == ""
  expect story.leave_on_disk(60) == ""
  expect story.leave_on_disk(59) == "d2 read BL8.1"
}

test "small files go past a large one that doesn't fit, but only until it's overdue" {
  var story = Story(["d1=L8", "d2=L8"])
  _ = story.leave_on_disk(50)
  expect story.ask(["BIGL8 1 100"]) == "d1 load BIGL8"
  expect story.wait(1m) == "" and story.done("d1") == ""
  expect story.ask(["AL8 1 1", "AL8 2 1"]) == "d2 load AL8"
  expect story.done("d2") == "d2 read AL8.1"
  expect story.wait(59m) == "" and story.done("d2") == ""
  expect story.leave_on_disk(0) == "d1 read BIGL8.1"
  expect story.done("d1") == ""
  expect story.leave_on_disk(0) == "d2 read AL8.2"
}

test "a request that could never be read is refused" {
  var story = Story(["d1=L8"])
  expect story.ask(["AL7 1 1"]) fails Misfit.no_drive
  expect story.ask(["AL8 1 101"]) fails Misfit.too_large
  expect story.plan.waiting.is_empty()
}

test "a failed read is tried on another drive after the pass, and then reported" {
  var story = Story(["d1=L8", "d2=L8", "d3=L8"])
  _ = story.ask(["AL8 1 1", "AL8 2 1"])
  expect story.done("d1") == "d1 read AL8.1"
  expect story.fault("d1") == "d1 read AL8.2"
  expect story.done("d1") == "d1 unload"
  expect story.done("d1") == "d2 load AL8"
  expect story.done("d2") == "d2 read AL8.1" and story.reported.is_empty()
  expect story.fault("d2") == "" and story.reported == ["AL8.1"]
  expect story.plan.waiting.is_empty()
}

test "a failed read gives its space back, and is reported at once if no other drive can try" {
  var story = Story(["d1=L8", "d2=L7"])
  _ = story.ask(["AL8 1 100", "AL8 2 100"])
  expect story.done("d1") == "d1 read AL8.1"
  expect story.fault("d1") == "d1 read AL8.2" and story.reported == ["AL8.1"]
}

test "newer requests don't keep a cartridge in the drive where a read failed" {
  var story = Story(["d1=L8", "d2=L7,L8"])
  _ = story.ask(["AL8 5 1", "BL7 1 1"])
  expect story.done("d1") == "d1 read AL8.5, d2 load BL7"
  expect story.done("d2") == "d2 read BL7.1"
  expect story.wait(2h) == "" and story.ask(["AL8 1 1"]) == ""
  expect story.fault("d1") == "d1 unload"
  expect story.done("d1") == ""
  expect story.done("d2") == "d2 unload"
  expect story.done("d2") == "d2 load AL8"
  expect story.done("d2") == "d2 read AL8.1"
  expect story.done("d2") == "d2 read AL8.5"
}

test "a cartridge that won't load is tried on every drive, and then its requests are reported" {
  var story = Story(["d1=L8", "d2=L8", "d3=L8"])
  expect story.ask(["AL8 1 1", "AL8 2 1"]) == "d1 load AL8"
  expect story.fault("d1") == "d1 unload" and story.done("d1") == "d2 load AL8"
  expect story.fault("d2") == "d2 unload" and story.done("d2") == "d3 load AL8"
  expect story.reported.is_empty()
  expect story.fault("d3") == "d3 unload" and story.done("d3") == ""
  expect story.reported == ["AL8.1", "AL8.2"]
}

test "a failed read is tried on another drive, even one that failed to load the cartridge" {
  var story = Story(["d1=L8", "d2=L8"])
  expect story.ask(["AL8 1 1"]) == "d1 load AL8"
  expect story.fault("d1") == "d1 unload" and story.done("d1") == "d2 load AL8"
  expect story.done("d2") == "d2 read AL8.1"
  expect story.fault("d2") == "d2 unload" and story.reported.is_empty()
  expect story.done("d2") == "d1 load AL8"

  // That's its last try, whether it's the load or the read that fails.
  if each(true, false) { expect story.done("d1") == "d1 read AL8.1" }
  _ = story.fault("d1")
  expect story.reported == ["AL8.1"]
}

const offline = Outcome.unavailable("offline")

test "a drive that's unavailable rests, for longer each time, and no request is blamed" {
  var story = Story(["d1=L8"])
  expect story.ask(["AL8 1 1"]) == "d1 load AL8"
  for rest in [1m, 2m, 4m, 8m, 16m, 30m, 30m] {
    expect story.end_job("d1", offline) == "d1 unload" and story.done("d1") == ""
    expect story.wait(rest - 1s) == "" and story.wait(1s) == "d1 load AL8"
  }

  expect story.done("d1") == "d1 read AL8.1" and story.reported.is_empty()
}

test "a drive that becomes unavailable during a pass hands its cartridge on" {
  var story = Story(["d1=L8", "d2=L8"])
  _ = story.ask(["AL8 1 100"])
  expect story.done("d1") == "d1 read AL8.1"
  expect story.end_job("d1", offline) == "d1 unload"
  expect story.done("d1") == "d2 load AL8"
  expect story.done("d2") == "d2 read AL8.1"
}

test "a stuck cartridge isn't sent to another drive until it's out" {
  var story = Story(["d1=L8", "d2=L8"])
  _ = story.ask(["AL8 1 1"])
  expect story.fault("d1") == "d1 unload" and story.fault("d1") == ""
  expect story.wait(1m) == "d1 unload"
  expect story.done("d1") == "d2 load AL8"
}

test "a cartridge that two drives are said to have is kept for the first" {
  var story = Story(["d1=L8", "d2=L8"])
  story.plan = Scheduler.new(story.plan.drives.map(drive => drive.setup), usual, 100)  // A restart.
  for index in 0..2 { story.plan.remember_tape(index, "AL8") }
  expect story.ask(["AL8 1 1"]) == "d1 unload"
  expect story.fault("d1") == "d2 unload" and story.done("d2") == ""
  expect story.wait(1m) == "d1 unload" and story.done("d1") == "d1 load AL8"
}

test "an unknown cartridge in a stuck drive isn't reported for not loading elsewhere" {
  var story = Story(["d1=L8", "d2=L8"])
  story.plan = Scheduler.new(story.plan.drives.map(drive => drive.setup), usual, 100)  // A restart.
  expect story.leave_on_disk(0) == "d1 unload"
  expect story.fault("d1") == "d2 unload" and story.done("d2") == ""
  expect story.ask(["AL8 1 1"]) == "d2 load AL8"
  expect story.fault("d2") == "d2 unload" and story.done("d2") == ""
  expect story.wait(1m) == "d1 unload" and story.done("d1") == "d1 load AL8"
  expect story.reported.is_empty()
}

test "a retry that waits for a stuck drive doesn't hold up the rest of its cartridge" {
  var story = Story(["d1=L8", "d2=L7,L8"])
  _ = story.ask(["AL8 1 1", "BL7 1 1"])
  expect story.done("d1") == "d1 read AL8.1, d2 load BL7"
  expect story.fault("d2") == "d2 unload" and story.fault("d2") == ""
  expect story.fault("d1") == "" and story.wait(1s) == ""
  expect story.ask(["AL8 2 1"]) == "d1 read AL8.2"
  expect story.reported == ["BL7.1"]
}

test "a drain lets jobs finish, starts no others, and empties the drives one at a time" {
  var story = Story(["d1=L8", "d2=L8"])
  _ = story.ask(["AL8 1 1", "AL8 2 1", "BL8 1 1"])
  expect story.done("d1") == "d1 read AL8.1, d2 load BL8"
  expect story.drain() == "" and story.done("d1") == ""
  expect story.done("d2") == "d1 unload"
  expect story.done("d1") == "d2 unload" and not story.plan.is_drained()
  expect story.done("d2") == "" and story.plan.is_drained()
  expect story.plan.waiting.cartridges() == ["AL8", "BL8"]
}

test "a drain doesn't wait for disk space" {
  var story = Story(["d1=L8"])
  _ = story.leave_on_disk(100)
  _ = story.ask(["AL8 1 1"])
  expect story.done("d1") == "" and story.drain() == "d1 unload"
}

test "a drain blames no request for a failure, and gives up on a drive that stays stuck" {
  var story = Story(["d1=L8"])
  _ = story.ask(["AL8 1 1"])
  expect story.done("d1") == "d1 read AL8.1" and story.drain() == ""
  expect story.fault("d1") == "d1 unload" and story.reported.is_empty()
  expect story.fault("d1") == "" and story.plan.is_drained()
  expect story.drain() == "" and story.wait(1h) == ""
}

test "a drain tries a stuck drive once more" {
  var story = Story(["d1=L8"])
  _ = story.ask(["AL8 1 1"])
  expect story.fault("d1") == "d1 unload" and story.fault("d1") == ""
  expect story.drain() == "d1 unload"
}

test "a drive that goes down finishes its read, and hands its cartridge on" {
  var story = Story(["d1=L8", "d2=L8"])
  _ = story.ask(["AL8 1 1", "AL8 2 1"])
  expect story.done("d1") == "d1 read AL8.1" and story.down("d1") == ""
  expect story.done("d1") == "d1 unload" and story.done("d1") == "d2 load AL8"
  expect story.done("d2") == "d2 read AL8.2"
  expect story.ask(["BL8 1 1"]) == "" and story.wait(2h) == ""
}

test "a drive that goes down is unloaded, whether it's idle or waiting for disk space" {
  var story = Story(["d1=L8"])
  _ = story.ask(["AL8 1 100"])
  expect story.done("d1") == "d1 read AL8.1" and story.done("d1") == ""
  if each(true, false) { expect story.ask(["AL8 2 1"]) == "" }
  expect story.down("d1") == "d1 unload"
}

test "a down drive still counts as one that could retry a request" {
  var story = Story(["d1=L8", "d2=L8"])
  expect story.down("d2") == "" and story.ask(["AL8 1 1"]) == "d1 load AL8"
  expect story.done("d1") == "d1 read AL8.1" and story.fault("d1") == ""
  expect story.wait(2h) == "" and story.reported.is_empty()
  expect story.ask(["AL8 2 1"]) == "d1 read AL8.2" and story.done("d1") == ""
  expect story.up("d2") == "d1 unload" and story.done("d1") == "d2 unload"
  expect story.done("d2") == "d2 load AL8" and story.done("d2") == "d2 read AL8.1"
}

test "a down drive that won't unload rests between tries, until it's put up" {
  var story = Story(["d1=L8"])
  _ = story.ask(["AL8 1 1"])
  expect story.down("d1") == "" and story.done("d1") == "d1 unload"
  expect story.fault("d1") == "" and story.wait(59s) == "" and story.wait(1s) == "d1 unload"
  expect story.fault("d1") == "" and story.up("d1") == "d1 unload"
  expect story.done("d1") == "d1 load AL8"
}

test "a drive that's put up during a job is unloaded after it" {
  var story = Story(["d1=L8"])
  _ = story.ask(["AL8 1 1", "AL8 2 1"])
  for _ in ["load", "unload"] {
    expect story.down("d1") == "" and story.up("d1") == "" and story.done("d1") == "d1 unload"
  }

  expect story.done("d1") == "d1 load AL8"
}

test "at a start and in a drain, a down drive is unloaded only if it has a cartridge on record" {
  var story = Story(["d1=L8", "d2=L8", "d3=L8"])
  story.plan = Scheduler.new(story.plan.drives.map(drive => drive.setup), usual, 100)  // A restart.
  for index in 1..3 { story.plan.remember_tape(index, "AL8") }
  for index in 0..3 { story.plan.take_down(index) }
  expect story.jobs() == "d2 unload" and story.done("d2") == "d3 unload"
  expect story.fault("d3") == "" and story.drain() == "d3 unload"
  expect story.done("d3") == "" and story.plan.is_drained()
  expect story.plan.drives.all(drive => drive.counts_as_empty())
}

test "a down drive whose load fails in a drain is unloaded" {
  var story = Story(["d1=L8"])
  expect story.ask(["AL8 1 1"]) == "d1 load AL8"
  expect story.down("d1") == "" and story.drain() == ""
  expect story.fault("d1") == "d1 unload"
}

test "a request that was given up is kept only if a drive that failed at it has been repaired" {
  var story = Story(["d1=L8", "d2=L8"])
  expect story.ask(["AL8 1 1"]) == "d1 load AL8"
  expect story.fault("d1") == "d1 unload" and story.done("d1") == "d2 load AL8"
  [:given_up(request)] = story.plan.finish(1, :failed("no good"), story.now, first_stint)
    else panic("both drives have failed")

  repaired = each("d1", "d3")
  latest = Roster { id: first_stint.roster_id, times_put_up: Map.of_pairs([(copy repaired, 1)]) }
  expect (story.plan.reconsider(request, latest) is :try_again(_)) == (repaired == "d1")
  expect story.jobs() == "d2 unload"
  expect story.done("d2") == if repaired == "d1" { "d1 load AL8" } else { "" }
}

test "a pass skips a cancelled request, and stops waiting for its disk space" {
  var story = Story(["d1=L8"])
  _ = story.ask(["AL8 1 1", "AL8 2 1", "AL8 3 100", "AL8 4 1"])
  expect story.done("d1") == "d1 read AL8.1"
  expect story.cancel("AL8", 2) == "" and story.cancel("AL8", 2) == ""
  expect story.done("d1") == "" and story.cancel("AL8", 3) == "d1 read AL8.4"
}

test "a cancelled request doesn't make its cartridge overdue, or its batch larger" {
  var story = Story(["d1=L8"])
  expect story.ask(["AL8 1 1"]) == "d1 load AL8" and story.done("d1") == "d1 read AL8.1"
  _ = story.ask(["BL8 1 1"])
  _ = story.wait(2h)
  _ = story.ask(["BL8 2 1", "BL8 3 1", "BL8 4 1", "CL8 1 1", "CL8 2 1"])
  for position in 1..=3 { _ = story.cancel("BL8", position) }
  expect story.wait(10m) == ""
  expect story.done("d1") == "d1 unload" and story.done("d1") == "d1 load CL8"
}

test "however a cancelled read ends, that's nothing to a new request for its file" {
  var story = Story(["d1=L8"])
  expect story.ask(["AL8 1 5"]) == "d1 load AL8" and story.done("d1") == "d1 read AL8.1"
  expect story.cancel("AL8", 1) == "" and story.wait(1s) == ""
  _ = story.ask(each(List<Str>(), ["AL8 1 5"], ["AL8 1 6"]))
  waiting = story.plan.waiting.all_on("AL8")
  outcome = each(Outcome.done, :failed("no good"), offline)
  expect story.plan.finish(0, outcome, story.now, first_stint).is_empty()
  expect story.plan.waiting.all_on("AL8") == waiting
}
