// What keeps a worker from starting, and what it makes of odd records.
import server/scenarios { becomes_true, run_command, wait, write_file }
import ./helpers/commands { ask_for, expect_run, finish_work, run_ask, start_worker, work }
import ./helpers/folder { has_landed, is_waiting }
import ./helpers/hardware { Hardware, Tapes, with_library }
import ./helpers/machines { with_echo }

with Hardware = Tapes.new()

test "options that can't work are refused" with scenarios {
  with_library(() => {
    options = each(
      "--space 1G",
      "--space 1G --drive d1",
      "--space 1G --drive d1=L8 --drive d1=L7",
      "--space lots --drive d1=L8",
      "--space 1G --drive d1=L8 --overdue 0s",
      "--space 1G --drive d1=L8 --down-after -1",
    )
    expect run_command("work spool --library robot {options}").exit_code == 2
  })
}

test "a second worker refuses to start" with scenarios {
  with_library(() => {
    _worker = start_worker()
    wait(10s)
    expect finish_work() == 1 and Hardware.jobs() == ["unload d1", "unload d2"]
    expect run_command("work spool --library robot --space 1G --drive d3=L8").exit_code == 1
    expect run_command("drives spool").stdout == "d1 up -\nd2 up -\n"
  })
}

test "a worker doesn't start with a damaged roster" with scenarios {
  with_echo(() => {
    _ = run_ask("AL8 1 14")
    write_file("spool/drives.json", "junk")
    expect_run("--space 1G --drive d1=L8", 1, "drives.json is damaged")
    expect is_waiting("AL8.1")
  })
}

test "a damaged record is logged once, and left alone" with scenarios {
  with_library(() => {
    write_file("spool/waiting/AL8.1", "junk")
    ask_for(["AL8.2"])
    result = run_command("{work} --space 1000 --until-done")
    expect result.exit_code == 1 and result.stderr.count("skipping the record") == 1
    expect has_landed("AL8.2") and is_waiting("AL8.1")
  })
}

test "a record from the far future doesn't wait for its date" with scenarios {
  with_library(() => {
    ask_for(["BL7.1"])
    _worker = start_worker()
    expect becomes_true(30s, () => has_landed("BL7.1"))
    record = `{"cartridge":"CL7","position":1,"size":10,"asked_at":"2999-01-01T00:00:00Z"}`
    write_file("spool/waiting/CL7.1", record)
    expect becomes_true(30s, () => has_landed("CL7.1"))
  })
}
