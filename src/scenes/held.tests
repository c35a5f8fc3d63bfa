// What a run can't serve is held, and delays no other request (rules 9, 10 and 12).
import file_details
import io
import json
import server/scenarios {
  CommandResult, becomes_true, read_file, remove_file, run_command, start_command, wait, write_file,
}
import ../requests { Request }
import ./helpers/backlogs { Leftovers, Start, Tape, reason_to_hold }
import ./helpers/commands {
  ask_for, expect_run, finish_work, holds_logged, operator, run_ask, start_worker, work,
}
import ./helpers/folder { DriveName, has_landed, is_waiting, leave_on_record, report_on }
import ./helpers/hardware { Hardware, Tapes, reads, with_library }
import ./helpers/machines { with_echo }

with Hardware = Tapes.new()

type FirstRequest = landed | held | damaged

// Works through the backlog in a new spool. Returns how that ended, and the library's jobs.
fn work_through(
  backlog: [Request],
  start: Start,
  down: DriveName? = none,
  in_absent_drive: Tape? = none,
) -> (scenarios.CommandResult, List<Text>) {
  io.remove_tree("spool")
  if in_absent_drive is some(tape) { write_file("spool/drives/d3", tape.label) }
  if down is some(drive) {
    expect finish_work() == 0
    operator("down", drive.name)
  }

  for request in backlog { leave_on_record(request) }

  begun = Hardware.jobs().size
  result = run_command(
    "work spool --library robot {start.drives} --space 1000 --change-time 4s --rewind-time 2s"
      + " --until-done"
  )

  (result, copy Hardware.jobs()[begun..])
}

test "a start with too little space and a drive missing doesn't end the backlog" with scenarios {
  with_echo(() => {
    expect run_ask("AL8 10 15\nBL7 1 14\nAL8 1 14\n")
      == CommandResult { stdout: "AL8.10\nBL7.1\nAL8.1\n" }
    expect_run(
      "--drive d1=L8 --space 14",
      1,
      "AL8.10 is held: the file is larger than all of the disk space",
    )

    expect run_ask("BL7 1 99\nAL8 10 15\n") == CommandResult {
      exit_code: 1,
      stdout: "AL8.10\n",
      stderr: "recall: line 1: that file is already waiting, with a size of 14\n",
    }

    expect_run("--drive d1=L7,L8 --space 1G", 0, "BL7.1 has landed")
    expect read_file("spool/files/AL8.10") == "read d1 AL8 10\n"
  })
}

test "a held request is logged once, and fails a drain only with --until-done" with scenarios {
  with_library(() => {
    ask_for(["AL9.1", "AL8.1", "AL8.2"])
    record = read_file("spool/waiting/AL9.1")
    (option, exit_code) = each(("", 0), ("--until-done", 1))
    worker = start_command("{work} --space 10 {option}")  // AL8.2 keeps it waiting for space.
    wait(10s)
    ask_for(["AL9.1"])
    wait(10s)
    worker.signal(:term)
    expect worker.wait_for_exit(20s) == exit_code and worker.stderr().count("AL9.1") == 1
    expect read_file("spool/waiting/AL9.1") == record and report_on("AL9.1") is none
  })
}

test "a held request keeps its place in line" with scenarios {
  with_library(() => {
    ask_for(["CL7.1"])
    wait(2s)
    ask_for(["BL7.1"])
    only_drive = "work spool --library robot --space 1000 --overdue 1s --until-done --drive"
    expect run_command("{only_drive} d1=L8").exit_code == 1
    ask_for(["AL7.1"])
    expect run_command("{only_drive} d1=L7").exit_code == 0
    expect reads() == ["read d1 CL7 1", "read d1 BL7 1", "read d1 AL7 1"]
  })
}

test "a held request doesn't keep a newer one on its cartridge waiting" with scenarios {
  with_echo(() => {
    _ = run_ask("AL8 1 600")
    scenarios.wait(24h)
    _ = run_ask("AL8 2 14")
    expect_run("--drive d1=L8 --space 14", 1, "AL8.2 has landed")
  })
}

test "a request whose file has landed isn't held for want of a drive" with scenarios {
  with_echo(() => {
    _ = run_ask("BL7 1 6")
    write_file("spool/files/BL7.1", "muons\n")
    expect_run("--drive d1=L8 --space 1G", 0, "BL7.1 has already landed")
  })
}

test "a record that can't be read at the start is held once it can be" with scenarios {
  with_library(() => {
    ask_for(["AL9.1"])
    file_details.chmod("spool/waiting/AL9.1", 0)
    worker = start_worker()
    wait(5s)
    file_details.chmod("spool/waiting/AL9.1", 0o644)
    wait(5s)
    expect is_waiting("AL9.1") and worker.stderr().count("AL9.1 is held") == 1
  })
}

test "a request that comes in during a run, and can't be served, ends at once" with scenarios {
  with_library(() => {
    _worker = start_worker()
    wait(100ms)
    _ = run_ask("AL8 3 1001\nAL9 1 10")
    wait(2s)
    expect reads().is_empty() and not is_waiting("AL8.3") and not is_waiting("AL9.1")
    expect report_on("AL8.3") == "AL8 3 1001\nthe file is larger than all of the disk space\n"
    expect report_on("AL9.1") == "AL9 1 10\nno drive can read it\n"
  })
}

test "a request that comes in during the first count of files/ isn't held" with scenarios {
  with_library(() => {
    write_file("spool/files/mine/old", "x")
    scenarios.set_disk_fault(:stalled("spool/files/mine"))
    _worker = start_worker()
    wait(5s)
    ask_for(["AL9.1"])
    scenarios.set_disk_fault(:ok)
    expect becomes_true(5s, () => report_on("AL9.1") == "AL9 1 10\nno drive can read it\n")
  })
}

test "a request is new if the one from before the start has ended or been removed" with scenarios {
  with_library(() => {
    first = each(FirstRequest.all)
    match first {
      :landed => ask_for(["AL8.1"])
      :held => _ = run_ask("AL8 1 2000")
      :damaged => write_file("spool/waiting/AL8.1", "junk")
    }

    _worker = start_worker()
    wait(15s)
    remove_file(if first is :landed { "spool/files/AL8.1" } else { "spool/waiting/AL8.1" })
    wait(2s)
    _ = run_ask("AL8 1 1001")
    wait(2s)
    expect report_on("AL8.1") == "AL8 1 1001\nthe file is larger than all of the disk space\n"
  })
}

test "what a start can't serve stays as it is, and the rest goes as it would without it" (
  leftovers: Leftovers,
  start: Start,
  wont_load: Tape?,
) with scenarios {
  set_time_limit(120s)
  with_library(() => {
    if wont_load is some(tape) {
      for drive in DriveName.all { Hardware.break_job("load {drive.name} {tape.label}", 1) }
    }

    all = leftovers.map(leftover => leftover.request())
    backlog = Map.of(all, request => (request.name(), request)).values()
    (result, jobs) = work_through(backlog, start)
    for request in backlog {
      name = request.name()
      if reason_to_hold(start, request) is some(reason) {
        expect read_file("spool/waiting/{name}") == json.encode(request)
        expect report_on(name) is none
        expect result.stderr.lines().filter(line => line.contains(name))
          == ["{name} is held: {reason}"]
      } else {
        expect not is_waiting(name)
        expect has_landed(name) == (wont_load?.label != request.cartridge)
      }
    }

    served = backlog.filter(request => reason_to_hold(start, request) is none)
    expect result.exit_code == if served.size == backlog.size { 0 } else { 1 }
    expect work_through(served, start).1 == jobs
  })
}

test "what only a down drive could take is held, and then served at its old place" with scenarios {
  with_library(() => {
    expect finish_work() == 0
    operator("down", "d2")
    ask_for(["CL7.1"])
    worker = start_command("{work} --space 1000 --overdue 1s")
    wait(5s)
    ask_for(["BL7.1"])
    wait(5s)
    for verb in ["down", "up"] { operator(verb, "d1") }
    wait(5s)
    expect holds_logged(worker)
      == ["CL7.1 is held: its drives are down", "BL7.1 is held: its drives are down"]

    operator("up", "d2")
    ask_for(["AL7.1", "AL7.2"])
    expect becomes_true(1m, () => has_landed("AL7.2"))
    expect reads() == ["read d2 CL7 1", "read d2 BL7 1", "read d2 AL7 1", "read d2 AL7 2"]
  })
}

test "a request that fails on the only drive that's up is held for its retry" with scenarios {
  with_library(() => {
    expect finish_work() == 0
    operator("down", "d2")
    Hardware.break_job(each("load d1 AL8", "read d1 AL8 1"), 1)
    ask_for(["AL8.1"])
    worker = start_command("{work} --space 1000 --until-done")
    expect worker.wait_for_exit(30s) == 1
    expect holds_logged(worker) == ["AL8.1 is held: its drives are down"]

    operator("up", "d2")
    expect finish_work() == 0 and has_landed("AL8.1")
  })
}

test "--until-done exits with 0 only if the drive came up in time to serve what was held"
    with scenarios {
  with_library(() => {
    expect finish_work() == 0
    operator("down", "d2")
    ask_for(["AL8.1", "BL7.1"])
    worker = start_command("{work} --space 1000 --until-done")
    is_in_time = each(true, false)
    expect becomes_true(
      20s,
      () => worker.stderr().contains(if is_in_time { "read" } else { "draining" }),
    )
    operator("up", "d2")
    expect worker.wait_for_exit(30s) == if is_in_time { 0 } else { 1 }
    expect has_landed("BL7.1") == is_in_time and worker.stderr().contains("d2: unload")
  })
}

test "what's held for the operator stays as it is, and the rest goes as it would without it" (
  leftovers: Leftovers,
  down: DriveName?,
  in_absent_drive: Tape?,
  wont_load: Tape?,
) with scenarios {
  set_time_limit(120s)
  with_library(() => {
    if wont_load is some(tape) {
      for drive in DriveName.all { Hardware.break_job("load {drive.name} {tape.label}", 1) }
    }

    // No two are of the same age, since a tie may go either way.
    all = List.filled_by(leftovers.size, i => {
      request = leftovers[i].request()
      Request { ..request, size: 10, asked_at: request.asked_at - 7s * i }
    })

    backlog = Map.of(all, request => (request.name(), request)).values()
    served = backlog.filter(request => {
      request.cartridge != in_absent_drive?.label and DriveName.all.any(drive => {
        drive != down
          and (drive is :d2 or request.cartridge != "CL7")
          and not request.failures.any(failure => failure.drive == drive.name)
      })
    })

    (_, jobs) = work_through(backlog, :with_both, down, in_absent_drive)
    for request in backlog {
      name = request.name()
      if served.has(request) {
        expect has_landed(name) == (wont_load?.label != request.cartridge)
      } else {
        expect read_file("spool/waiting/{name}") == json.encode(request)
      }
    }

    expect work_through(served, :with_both, down, in_absent_drive).1 == jobs
  })
}
