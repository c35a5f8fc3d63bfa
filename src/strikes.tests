import ./requests { Request }

fn read_of(position: Position, size: FileSize = 1) -> Action {
  :read(Request { cartridge: "AL8", position, size, asked_at: Moment.epoch() })
}

const broke = Outcome.failed("no good")

// Each step is a drive, its job and how that ended. Returns the three drives' strikes.
fn strikes_after(steps: [(Size, Action, Outcome)]) -> List<Int> {
  var strikes = Strikes.new(3, 3)
  for (drive, action, outcome) in steps { strikes.record(Job { drive, action }, outcome) }
  List.filled_by(3, drive => strikes.count(drive))
}

test "a failed job earns one strike, when another drive does it" {
  job = each(read_of(1), Action.load("AL8"))
  expect strikes_after([(0, job, broke), (1, job, :done), (2, job, :done)]) == [1, 0, 0]
  expect strikes_after([(0, job, broke), (1, job, broke), (2, job, :done)]) == [1, 1, 0]
  expect strikes_after([(0, job, broke), (0, job, broke), (1, job, :done)]) == [1, 0, 0]
  expect strikes_after([(0, job, broke), (1, job, broke), (2, job, broke)]) == [0, 0, 0]
  expect strikes_after([(0, job, broke), (0, job, :done)]) == [0, 0, 0]
  expect strikes_after([(0, job, :unavailable("offline")), (1, job, :done)]) == [0, 0, 0]
}

test "a wrong size that's put right earns no strike" {
  expect strikes_after([(0, read_of(1, size: 9), broke), (1, read_of(1), :done)]) == [0, 0, 0]
}

type Three = Int where 0 <= it <= 2
type Ending = done | failed | put_off

type Event =
  | job(drive: Three, which: Three, Ending)
  | unload(drive: Three, Ending)
  | up(drive: Three)

// The model keeps a line for each failed job, and ticks it when it earns its strike.
data Line { drive: Three, which: Three, has_earned: Bool = false }

table outcome_of(ending: Ending) -> Outcome {
  :done    => :done
  :failed  => broke
  :put_off => :unavailable("offline")
}

test "strikes agree with a list of the failed jobs" (events: List<Event>, limit: Three) {
  actions: List<Action> = [:load("AL8"), read_of(1), read_of(2)]
  var strikes = Strikes.new(3, limit), lines = List<Line>()
  for event in events {
    match event {
      :job(drive, which, ending) => {
        strikes.record(Job { drive, action: actions[which] }, outcome_of(ending))
        if ending is :failed { lines.push(Line { drive, which }) }
        if ending is :done and which != 0 { lines.retain(line => line.drive != drive) }
        for other in 0..3 {
          if ending is :done
              and other != drive
              and lines.find(Line { drive: other, which }) is some(at) {
            lines[at].has_earned = true
          }
        }
      }
      :unload(drive, ending) => strikes.record(Job { drive, action: :unload }, outcome_of(ending))
      :up(drive) => {
        strikes.wipe(drive)
        lines.retain(line => line.drive != drive)
      }
    }

    for drive in 0..3 {
      earned = lines.count(line => line.drive == drive and line.has_earned)
      expect strikes.count(drive) == earned
        and strikes.is_out(drive) == (limit != 0 and earned >= limit)
    }
  }
}
