// The order of loads and reads, and the one arm (rules 2, 6 and 7).
import tasks
import server/scenarios { becomes_true, run_command, start_command, wait }
import ./helpers/commands { ask_for, finish_work, start_worker }
import ./helpers/folder { has_landed, is_waiting }
import ./helpers/hardware { Hardware, Tapes, has_begun, reads, with_library }

with Hardware = Tapes.new()

test "two drives read at once, each in position order, and share one arm" with scenarios {
  with_library(() => {
    names: [Str] = ["AL8.10", "AL8.9", "BL7.2", "BL7.1", "CL8.1"]
    ask_for(names)
    expect finish_work() == 0
    expect names.all(name => has_landed(name) and not is_waiting(name))
    expect reads().filter(job => job.contains("AL8")) == ["read d1 AL8 9", "read d1 AL8 10"]
    expect Hardware.most_at_once() == (2, 1) and Hardware.loaded().is_empty()
  })
}

test "requests from several people during a pass are picked up if they lie ahead" with scenarios {
  with_library(() => {
    _worker = start_worker()
    ask_for(["AL8.5"])
    expect becomes_true(20s, () => has_begun("read d1 AL8 5"))
    tasks.each_index(4, person => ask_for(["AL8.{[9, 2, 7, 7][person]}"]))
    expect becomes_true(30s, () => has_landed("AL8.2"))
    expect reads() == ["read d1 AL8 5", "read d1 AL8 7", "read d1 AL8 9", "read d1 AL8 2"]
  })
}

test "the oldest overdue cartridge goes first, and a pass goes by position and not by age"
    with scenarios {
  with_library(() => {
    for name in ["BL8.7", "AL8.10", "AL8.9", "AL8.2"] {
      ask_for([name])
      wait(24h)
    }

    result = run_command("work spool --library robot --drive d1=L8 --space 1G --until-done")
    expect result.exit_code == 0 and result.stderr.contains("AL8.10 has landed")
    expect reads() == ["read d1 BL8 7", "read d1 AL8 2", "read d1 AL8 9", "read d1 AL8 10"]
  })
}

test "a drive gives up its tape once --overdue has passed, whatever a change costs" with scenarios {
  with_library(() => {
    _worker = start_command(
      "work spool --library robot --drive d1=L8 --space 1G --overdue 40s --change-time 9h"
    )

    ask_for(["AL8.1"])
    expect becomes_true(20s, () => has_landed("AL8.1"))
    ask_for(["CL8.1"])
    wait(1s)
    ask_for(["BL8.1", "BL8.2", "BL8.3"])
    wait(37s)
    expect Hardware.jobs().last() == "read d1 AL8 1"
    expect becomes_true(10s, () => reads().size == 2)
    expect reads().last() == "read d1 CL8 1"
  })
}
