// A drive goes down by itself once others have done the jobs that it failed at.
import io
import tasks
import server/scenarios { becomes_true, start_command, wait }
import ../main
import ./helpers/commands { ask_for, expect_run, is_refused, listed, operator, run_ask, says, work }
import ./helpers/folder { has_landed, report_on }
import ./helpers/hardware { Hardware, Tapes, with_library }

with Hardware = Tapes.new()

// A library in which d1 fails every read.
fn dirty_head() -> u8 {
  words: List<Text> = Env.args().map(word => "{word}")
  if words[0] != "read" { return 0 }
  _ = tasks.sleep(100ms)
  if words[1] == "d1" { return io.report(1, "dirty head") }
  io.write_stdout("x") catch _ { return 1 }
  0
}

test "a drive with a dirty head goes down by itself, and stays down until it's put up"
    with scenarios {
  scenarios.run(main.main, autostart: false, other_programs: _ => dirty_head(), () => {
    options = "--space 1G --drive d2=L8 --drive d1=L7,L8"
    _ = run_ask("AL8 1 1\nAL8 2 1\nAL8 3 1\nBL8 1 1\nBL8 2 1\nBL8 3 1")
    expect_run(options, 0, "d1 is down: 3 strikes")
    _ = run_ask("CL7 1 1\nCL8 1 1")
    expect_run(options, 1, "CL7.1 is held: its drives are down")
    expect io.list_names("spool/files").size == 7 and io.list_names("spool/waiting") == ["CL7.1"]

    expect says("down spool d2", "d2 is down\n") and says("up spool d1", "d1 is up\n")
    expect is_refused("down spool d9") and says("drives spool", "d1 up -\nd2 down -\n")
  })
}

test "a drive goes down at --down-after strikes, and a power cut doesn't undo that" with scenarios {
  with_library(() => {
    for position in 1..=2 { Hardware.break_job("read d1 AL8 {position}", 1) }
    ask_for(["AL8.1", "AL8.2"])
    limit = each(0..=3)
    worker = start_command("{work} --space 1000 --down-after {limit}")
    expect becomes_true(40s, () => has_landed("AL8.2"))
    wait(100ms)
    goes_down = limit is 1 | 2
    expect worker.stderr().lines().filter(line => line.contains(" is down"))
      == if goes_down { ["d1 is down: {limit} strikes"] } else { [] }
    scenarios.power_loss()
    expect listed().contains("d1 down") == goes_down
  })
}

test "a drive that's put up starts afresh, and can go down again" with scenarios {
  set_time_limit(120s)
  with_library(() => {
    worker = start_command("{work} --space 1000 --down-after 2")
    wait(10s)
    for round, tape in ["AL8", "BL8", "CL8", "DL8"] {
      Hardware.break_job("load d1 {tape}", 1)
      ask_for(["{tape}.1"])
      expect becomes_true(30s, () => has_landed("{tape}.1"))
      expect listed().contains("d1 down") == (round % 2 == 1)
      if round == 1 { operator("up", "d1") }
      wait(5s)
    }

    expect worker.stderr().count("d1 is down: 2 strikes") == 2
  })
}

test "two bad drives stay up, until the operator takes them down and the files are asked for again"
    with scenarios {
  with_library(() => {
    names: [Str] = ["AL8.1", "AL8.2", "AL8.3"]
    for position in 1..=3 {
      for drive in ["d1", "d2"] { Hardware.break_job("read {drive} AL8 {position}", 1) }
    }

    ask_for(names)
    _worker = start_command("{work} --space 1000 --drive d3=L8")
    expect becomes_true(1m, () => names.all(name => report_on(name) is not none))
    expect not listed().contains("down")

    for drive in ["d1", "d2"] { operator("down", drive) }
    ask_for(names)
    expect becomes_true(1m, () => names.all(name => has_landed(name) and report_on(name) is none))
  })
}
