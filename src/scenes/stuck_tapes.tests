// A cartridge that's left in a jammed or absent drive is sent to no other, until it has come out or
// the drive is `emptied` (rule 6).
import server/scenarios {
  HostProcess, becomes_true, power_loss, run_command, start_command, wait, write_file,
}
import ./helpers/commands {
  ask_for, expect_run, holds_logged, is_refused, listed, operator, run_ask, says, start_with,
  start_worker,
}
import ./helpers/folder { has_landed, is_waiting, report_on }
import ./helpers/hardware { Hardware, Tapes, has_begun, jobs_of, with_library }
import ./helpers/machines { with_echo }

with Hardware = Tapes.new()

// Returns once d1 is down and reading AL8.1, which will fail. AL8 won't come out of it.
fn start_jam() -> HostProcess {
  ask_for(["AL8.1"])
  worker = start_worker()
  expect becomes_true(20s, () => has_begun("read d1 AL8 1"))
  for job in ["read d1 AL8 1", "unload d1"] { Hardware.break_job(job, 1) }
  operator("down", "d1")
  worker
}

fn empty_by_hand(drive: Str) {
  Hardware.take_out(drive)
  operator("emptied", drive)
}

test "after a restart, a retry still waits for the drive where its tape is jammed" with scenarios {
  with_library(() => {
    ask_for(["AL8.1"])
    first = start_worker()
    expect becomes_true(20s, () => has_begun("read d1 AL8 1"))
    for job in ["read d1 AL8 1", "unload d1", "load d2 AL8"] { Hardware.break_job(job, 1) }
    wait(10s)
    first.signal(:term)
    expect first.wait_for_exit(20s) == 1

    _second = start_worker()
    wait(20s)
    expect report_on("AL8.1") is none and is_waiting("AL8.1")
    for job in ["unload d1", "load d2 AL8"] { Hardware.break_job(job, 0) }
    expect becomes_true(90s, () => has_landed("AL8.1"))
  })
}

// The fake library fails the test if it's asked for a cartridge that's in another drive.
test "whenever the power fails, no drive is sent for a tape that's left in another" with scenarios {
  set_time_limit(120s)
  with_library(() => {
    names: [Str] = ["AL8.1", "BL8.1", "BL8.2", "CL8.1", "CL8.2"]
    ask_for(names)
    _first = start_worker()
    wait(4500ms + 2s * each(0..9))
    scenarios.power_loss()

    jammed = "unload {each("d1", "d2")}"
    Hardware.break_job(jammed, 1)
    _second = start_worker()
    wait(40s)
    Hardware.break_job(jammed, 0)
    expect becomes_true(90s, () => names.all(has_landed))
  })
}

test "after a restart, a dead drive doesn't hold up a tape that it hasn't got" with scenarios {
  with_library(() => {
    // The tape either comes out of d1 in the drain, or never goes in.
    is_down = each(false, true)
    ask_for(["AL8.1", "AL8.2"])
    first = start_worker()
    expect becomes_true(20s, () => has_begun("load d1 AL8"))
    if is_down {
      for job in ["load d1 AL8", "unload d1"] { Hardware.break_job(job, 75) }
    }

    first.signal(:term)
    expect first.wait_for_exit(20s) == if is_down { 1 } else { 0 }

    Hardware.break_job("unload d1", 1)
    _second = start_worker()
    expect becomes_true(30s, () => has_landed("AL8.2"))
  })
}

test "emptied forgets the cartridge of a down or absent drive, and refuses any other"
    with scenarios {
  with_echo(() => {
    expect is_refused("emptied spool d1")
    start_with("--drive d1=L8 --drive d2=L8")
    for name in ["d1", "d2", "d3"] { write_file("spool/drives/{name}", "AL8") }
    _ = run_command("down spool d1")
    for drive in ["d2", "d9", "../lock"] { expect is_refused("emptied spool {drive}") }
    for drive in ["d1", "d1", "d3"] { expect says("emptied spool {drive}", "{drive} is empty\n") }
    power_loss()
    expect says("drives spool", "d1 down -\nd2 up AL8\n") and is_refused("emptied spool d3")
  })
}

test "a jammed tape goes to another drive once it has been taken out by hand" with scenarios {
  with_library(() => {
    worker = start_jam()
    wait(80s)
    expect jobs_of("d1")[3..] == ["unload d1", "unload d1"] and jobs_of("d2") == ["unload d2"]
    empty_by_hand("d1")
    expect becomes_true(1100ms, () => worker.stderr().contains("d1 is empty"))
    expect becomes_true(10s, () => has_landed("AL8.1")) and listed() == "d1 down -\nd2 up AL8\n"
    worker.signal(:term)
    expect worker.wait_for_exit(20s) == 0 and jobs_of("d1").size == 5
  })
}

test "a drain with a jammed drive that's down is clean only if it's emptied" with scenarios {
  with_library(() => {
    worker = start_jam()
    wait(10s)
    worker.signal(:term)
    wait(500ms)
    is_emptied = each(true, false)
    if is_emptied { empty_by_hand("d1") }
    expect worker.wait_for_exit(20s) == if is_emptied { 0 } else { 1 }
  })
}

test "emptied waits for the drive's job, and outlasts a power cut or an up" with scenarios {
  with_library(() => {
    _worker = start_jam()
    empty_by_hand("d1")
    is_put_up = each(true, false)
    if is_put_up { operator("up", "d1") }
    wait(2s)
    state = if is_put_up { "up" } else { "down" }
    expect listed() == "d1 {state} AL8\nd2 up -\n" and jobs_of("d2") == ["unload d2"]

    _next: HostProcess? = if each(true, false) {
      scenarios.power_loss()
      expect listed() == "d1 {state} -\nd2 up -\n"
      start_worker()
    } else {
      none
    }

    expect becomes_true(20s, () => has_landed("AL8.1")) and listed() == "d1 {state} -\nd2 up AL8\n"
    expect jobs_of("d1")[3..].size == if is_put_up { 1 } else { 0 }
  })
}

test "a drive that was emptied once has its next cartridge on record as usual" with scenarios {
  with_library(() => {
    _worker = start_jam()
    wait(10s)
    empty_by_hand("d1")
    Hardware.break_job("unload d1", 0)
    operator("up", "d1")
    expect becomes_true(20s, () => has_landed("AL8.1"))
    ask_for(["BL8.1"])
    expect becomes_true(20s, () => has_landed("BL8.1"))
    scenarios.power_loss()
    expect listed() == "d1 up BL8\nd2 up AL8\n"
  })
}

test "a cartridge in an absent drive is sent to no other until that's emptied" with scenarios {
  with_echo(() => {
    _ = run_ask("AL8 1 14")
    write_file("spool/drives/d1", "AL8")
    expect_run("--space 1G --drive d2=L8", 1, "AL8.1 is held: its cartridge is in d1")
    if each(true, false) {
      expect says("emptied spool d1", "d1 is empty\n")
      expect_run("--space 1G --drive d2=L8", 0, "AL8.1 has landed")
    } else {
      expect_run("--space 1G --drive d2=L8 --drive d1=L8", 0, "AL8.1 has landed")
    }
  })
}

test "a tape that's left in an absent drive is held after the old reasons, and before down drives"
    with scenarios {
  with_library(() => {
    ask_for(["AL8.1"])
    _first = start_worker()
    expect becomes_true(20s, () => has_begun("read d1 AL8 1"))
    operator("down", "d2")
    scenarios.power_loss()

    _ = run_ask("AL8 2 1001")
    worker = start_command("work spool --library robot --drive d2=L8 --space 1000")
    wait(2s)
    _ = run_ask("AL8 3 10\nAL8 4 1001")
    wait(2s)
    expect listed() == "d1 absent AL8\nd2 down -\n" and report_on("AL8.4") is not none
    empty_by_hand("d1")
    wait(2s)
    expect listed() == "d2 down -\n"
      and holds_logged(worker) == [
        "AL8.1 is held: its cartridge is in d1",
        "AL8.2 is held: the file is larger than all of the disk space",
        "AL8.3 is held: its cartridge is in d1",
        "AL8.1 is held: its drives are down",
        "AL8.3 is held: its drives are down",
      ]

    operator("up", "d2")
    expect becomes_true(20s, () => has_landed("AL8.1") and has_landed("AL8.3"))
  })
}
