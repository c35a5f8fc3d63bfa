// A running worker follows a cancellation, and never undoes it (rules 13 and 14).
import io
import server/scenarios { becomes_true, start_command, wait, write_file }
import ./helpers/commands {
  ask_for, cancel, finish_work, operator, run_ask, run_cancel, start_worker, work,
}
import ./helpers/folder { cancelled_report, has_landed, is_waiting, record_of, report_on }
import ./helpers/hardware { Hardware, Tapes, has_begun, jobs_of, reads, wait_for, with_library }

with Hardware = Tapes.new()

// How the read that's being cancelled ends.
table Ending  | file: Str | job: Str        | exit_code: u8 {
  lands       | "AL8.1"   | "read d1 AL8 1" | 0
  is_retried  | "AL8.1"   | "read d1 AL8 1" | 1
  is_reported | "BL7.1"   | "read d2 BL7 1" | 1
}

test "a running worker starts no job for a cancelled request, and doesn't wait for it"
    with scenarios {
  with_library(() => {
    ask_for(["AL8.1", "AL8.2", "AL8.3", "AL8.4", "BL7.1"])
    worker = start_command("{work} --space 20 --until-done")
    expect becomes_true(20s, () => has_begun("load d1 AL8"))
    cancel(["AL8.2", "BL7.1"])
    expect becomes_true(1100ms, () => worker.stderr().contains("BL7.1 is cancelled"))
    expect becomes_true(20s, () => worker.stderr().contains("AL8.4 is waiting for disk space"))
    cancel(["AL8.4"])
    expect worker.wait_for_exit(10s) == 0 and jobs_of("d2") == ["unload d2"]
    expect reads() == ["read d1 AL8 1", "read d1 AL8 3"]
    expect io.list_names("spool/failed") == ["AL8.2", "AL8.4", "BL7.1"]
    for folder in ["waiting", "cancelled"] { expect io.list_names("spool/{folder}").is_empty() }
  })
}

test "what's held or damaged doesn't fail --until-done once it's cancelled, even in the drain"
    with scenarios {
  with_library(() => {
    expect finish_work() == 0
    operator("down", "d2")
    write_file("spool/drives/d3", "CL8")
    write_file("spool/waiting/DL8.1", "junk")
    ask_for(["AL8.1", "AL9.1", "BL7.1", "CL8.1"])
    worker = start_command("{work} --space 1000 --until-done")
    moment = each("d1: load", "draining")
    expect becomes_true(20s, () => worker.stderr().contains(moment))
    cancel(["AL9.1", "BL7.1", "CL8.1", "DL8.1"])
    expect worker.wait_for_exit(20s) == 0 and has_landed("AL8.1")
    expect worker.stderr().count("is cancelled") == 4
  })
}

test "a file that's cancelled and asked for again goes to the back of the line" with scenarios {
  with_library(() => {
    for name in ["AL7.1", "BL7.1", "CL7.1"] {
      ask_for([name])
      wait(1s)
    }

    worker = start_command("{work} --space 1000 --overdue 1s --until-done")
    expect becomes_true(20s, () => has_begun("load d2 AL7"))
    cancel(["BL7.1"])
    ask_for(["BL7.1"])
    expect worker.wait_for_exit(1m) == 0
    expect reads() == ["read d2 AL7 1", "read d2 CL7 1", "read d2 BL7 1"]
  })
}

test "a file that's asked for again is as old as the start only if it was asked for before it"
    with scenarios {
  with_library(() => {
    is_before_start = each(true, false)
    ask_for(["AL9.1"])
    if is_before_start {
      cancel(["AL9.1"])
      ask_for(["AL9.1"])
    }

    _worker = start_worker()
    wait(500ms)
    if not is_before_start {
      cancel(["AL9.1"])
      ask_for(["AL9.1"])
    }

    wait(3s)
    expect is_waiting("AL9.1") == is_before_start
    expect report_on("AL9.1")
      == if is_before_start { cancelled_report } else { "AL9 1 10\nno drive can read it\n" }
  })
}

test "a cancelled read runs to its end, and leaves only the cancellation's report" with scenarios {
  with_library(() => {
    Hardware.break_job("read d1 AL8 1", u8(each(0, 1, 75)))
    ask_for(["AL8.1"])
    worker = start_command("{work} --space 1000 --until-done")
    expect becomes_true(20s, () => has_begun("read d1 AL8 1"))
    cancel(["AL8.1"])
    expect worker.wait_for_exit(3s) is none and Hardware.jobs().last() == "read d1 AL8 1"
    expect worker.wait_for_exit(10s) == 0 and reads().size == 1
    expect report_on("AL8.1") == cancelled_report
    for folder in ["waiting", "partial", "files"] {
      expect io.list_names("spool/{folder}").is_empty()
    }
  })
}

test "whenever and however the old read ends, the new request is read afresh" with scenarios {
  set_time_limit(120s)
  with_library(() => {
    (name, job) = each(("AL8.1", "read d1 AL8 1"), ("BL7.1", "read d2 BL7 1"))
    Hardware.break_job(job, u8(each(0, 1)))
    size = each(10, 41)
    _ = run_ask("{name.replace(".", " ")} {size}")
    worker = start_worker()
    wait_for(job)

    // A late scan puts the worker's next looks at 2.5 s and 3.5 s into the read, which takes 4 s.
    // So it ends after the worker has seen the cancellation, or before.
    scenarios.set_disk_fault(:stalled("spool/files"))
    wait(1500ms)
    scenarios.set_disk_fault(:ok)
    wait(each(0s, 2250ms))
    cancel([name])
    ask_for([name])
    record = record_of(name)
    expect becomes_true(20s, () => reads().size == 2)
    expect record_of(name) == record and report_on(name) == cancelled_report
    expect reads() == [job, job]

    Hardware.break_job(job, 0)
    expect becomes_true(5s, () => has_landed(name) and not is_waiting(name))
    expect report_on(name) is none
    expect not worker.stderr().contains("the spool failed")
  })
}

test "a cancellation at any point in the saving of a result is never undone" with scenarios {
  set_time_limit(120s)
  with_library(() => {
    ending = each(Ending.all)
    Hardware.break_job(ending.job, ending.exit_code)
    ask_for([ending.file])
    _worker = start_worker()
    wait_for(ending.job)
    wait(3900ms)
    scenarios.set_disk_fault(:slow(100ms))
    wait(50ms * each(0..12))
    result = run_cancel(ending.file)
    wait(3s)
    scenarios.set_disk_fault(:ok)
    expect not is_waiting(ending.file)

    // The request ends in one way only.
    report = report_on(ending.file) else ""
    expect (has_landed(ending.file) or report.contains("clunk")) == (result.exit_code == 1)
    expect (report == cancelled_report) == (result.exit_code == 0)
  })
}

test "whatever fails as a read ends, a cancelled request stays gone, and a new one stays"
    with scenarios {
  set_time_limit(240s)
  with_library(() => {
    ending = each(Ending.all)
    Hardware.break_job(ending.job, ending.exit_code)
    ask_for([ending.file])
    _worker = start_worker()
    wait_for(ending.job)
    wait(3980ms)
    line = each("", "{ending.file.replace(".", " ")} 7")
    (cancelled, asked) = simulate(() => {
      results = (run_cancel(ending.file), run_ask(line))
      wait(200ms)
      results
    })

    scenarios.power_loss()
    expect is_waiting(ending.file) or has_landed(ending.file) or report_on(ending.file) is not none
    if cancelled.stdout.is_empty() { return }
    record = record_of(ending.file)
    if record is some(request) { expect request.size == 7 }
    if line.is_empty() { expect report_on(ending.file) == cancelled_report }
    if not asked.stdout.is_empty() {
      expect record is not none or (report_on(ending.file) else "").starts_with(line)
    }

    expect not has_landed(ending.file) and not (report_on(ending.file) else "").contains("clunk")
  })
}
