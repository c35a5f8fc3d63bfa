// A drive's failures from before its repair never hold or end a request (rule 15).
import io
import json
import server/scenarios {
  HostProcess, becomes_true, read_file, remove_file, run_command, start_command, wait,
}
import ../requests { Request, Step }
import ./helpers/backlogs { Leftovers, Start, reason_to_hold }
import ./helpers/commands {
  ask_for, expect_run, finish_work, holds_logged, operator, repair, run_ask, start_worker,
  two_drives, work,
}
import ./helpers/folder {
  DriveName, has_landed, is_waiting, leave_on_record, report_on, request_for,
}
import ./helpers/hardware { Hardware, Tapes, reads, wait_for, with_library }
import ./helpers/machines { with_failing }

with Hardware = Tapes.new()

fn is_read_of(job: Str, request: Request) -> Bool {
  job.starts_with("read") and job.ends_with("{request.cartridge} {request.position}")
}

type Chore = down | up | start_or_stop | power_cut

type Chores = List<Chore> where it.size <= 8

test "a repaired drive gets the request that it failed at, at its old place in line"
    with scenarios {
  with_library(() => {
    expect finish_work() == 0
    operator("down", "d2")
    job = each("load d1 AL8", "read d1 AL8 1")
    Hardware.break_job(job, 1)
    ask_for(["AL8.1"])
    worker = start_command("{work} --space 1000 --overdue 1s")
    expect becomes_true(20s, () => holds_logged(worker) == ["AL8.1 is held: its drives are down"])

    operator("down", "d1")
    ask_for(["BL8.1"])
    wait(10s)
    Hardware.break_job(job, 0)
    operator("up", "d1")
    expect becomes_true(40s, () => has_landed("BL8.1")) and has_landed("AL8.1")
  })
}

test "a failure after a repair counts as usual" with scenarios {
  with_failing("read", () => {
    expect_run(two_drives, 0, "stopped")
    for command in ["down spool d2", "down spool d1", "up spool d1"] { _ = run_command(command) }
    _ = run_ask("CL8 1 14")
    for _start in 0..2 {
      expect_run(two_drives, 1, "CL8.1 is held: its drives are down")
    }
  })
}

test "whatever a drive had failed at, its repair is as if it never had" (
  leftovers: Leftovers,
  start: Start,
  repaired: DriveName,
  is_during_run: Bool,
) with scenarios {
  set_time_limit(120s)
  with_library(() => {
    expect finish_work() == 0
    all = leftovers.map(leftover => leftover.request())
    backlog = Map.of(all, request => (request.name(), request)).values()
    for request in backlog { leave_on_record(request) }

    // A running worker's start has to have the drive.
    is_later = is_during_run and start.drives.contains(repaired.name)
    if not is_later { repair(repaired.name) }
    worker = start_command(
      "work spool --library robot {start.drives} --space 1000 --change-time 4s --rewind-time 2s"
    )

    if is_later {
      wait(8s)
      repair(repaired.name)
    }

    wait(80s)
    for request in backlog {
      name = request.name()
      others = request.failures.filter(failure => failure.drive != repaired.name)
      if reason_to_hold(start, Request { ..request, failures: others }) is some(reason) {
        expect read_file("spool/waiting/{name}") == json.encode(request)
        logged = holds_logged(worker).filter(line => line.starts_with(name))
        expect logged.last() == "{name} is held: {reason}" and Set.of(logged).size == logged.size
      } else {
        expect has_landed(name) and Hardware.jobs().count(job => is_read_of(job, request)) == 1
      }
    }
  })
}

// The request is never out of tries, since d2 is down.
test "a drive that always fails gets one more try after each repair, and no others" (
  chores: Chores,
  step: Step,
) with scenarios {
  set_time_limit(120s)
  with_library(() => {
    expect finish_work() == 0
    operator("down", "d2")
    job = if step is :load { "load d1 AL8" } else { "read d1 AL8 1" }
    Hardware.break_job(job, 1)
    ask_for(["AL8.1"])

    var worker: HostProcess? = none, is_down = false, is_owed = true, tries = 0
    for chore in [Chore.start_or_stop] + chores {
      match chore {
        :down | :up => {
          operator(chore.name, "d1")
          if is_down and chore is :up { is_owed = true }
          is_down = chore is :down
        }
        :start_or_stop => if worker.take() is some(running) {
          running.signal(:term)
        } else {
          worker = start_worker()
        }
        :power_cut => {
          scenarios.power_loss()
          worker = none
        }
      }

      wait(15s)
      if is_owed and not is_down and worker is not none {
        is_owed = false
        tries += 1
      }

      expect Hardware.jobs().count(begun => begun == job) == tries and is_waiting("AL8.1")
    }
  })
}

test "a repair while another drive is retrying wastes no read, and ends no request" with scenarios {
  with_library(() => {
    leave_on_record(request_for("AL8", 1, (:d1, :load)))
    job = each("load d2 AL8", "read d2 AL8 1")
    exit_code = each(0, 1)
    Hardware.break_job(job, u8(exit_code))
    worker = start_command("{work} --space 1000 --until-done")
    wait_for(job)
    wait(each(0s, if job.starts_with("load") { 1900ms } else { 3900ms }))
    repair("d1")
    expect worker.wait_for_exit(40s) == 0 and has_landed("AL8.1")
    expect reads().filter(read => read != job or exit_code == 0)
      == [if exit_code == 0 { "read d2 AL8 1" } else { "read d1 AL8 1" }]
  })
}

test "a repair while a failed load is being reported saves the requests that are left"
    with scenarios {
  with_library(() => {
    for position in 1..=5 { leave_on_record(request_for("AL8", position, (:d1, :load))) }
    Hardware.break_job("load d2 AL8", 1)
    worker = start_command("{work} --space 1000 --until-done")
    wait_for("load d2 AL8")
    scenarios.set_disk_fault(:slow(1s))
    expect becomes_true(10s, () => report_on("AL8.1") is not none)
    worker.signal(:stop)
    scenarios.set_disk_fault(:ok)
    repair("d1")
    worker.signal(:cont)
    expect worker.wait_for_exit(1m) == 0
    expect io.list_names("spool/failed") == ["AL8.1"] and io.list_names("spool/files").size == 4
  })
}

test "a failure counts by when it came, and not by when a busy worker got to it" with scenarios {
  set_time_limit(120s)
  with_library(() => {
    Hardware.break_job("load d2 BL7", 1)
    Hardware.break_job("read d1 AL8 1", 1)
    ask_for(["AL8.1"])
    has_other_drive = each(true, false)
    worker = start_command(
      "work spool --library robot --space 1000 --drive d1=L8 --drive d2=L7"
        + if has_other_drive { " --drive d3=L8" } else { "" }
    )

    wait_for("load d1 AL8")
    if has_other_drive { operator("down", "d3") }
    for position in 1..=30 { ask_for(["BL7.{position}"]) }
    wait_for("load d2 BL7")
    is_before_failure = each(true, false)
    if is_before_failure { repair("d1") }
    scenarios.set_disk_fault(:slow(200ms))
    wait(6s)
    if not is_before_failure { repair("d1") }
    expect not worker.stderr().contains("AL8.1 failed")

    Hardware.break_job("read d1 AL8 1", 0)
    scenarios.set_disk_fault(:ok)
    wait(20s)
    expect has_landed("AL8.1") != is_before_failure
    expect (report_on("AL8.1") is not none) == (is_before_failure and not has_other_drive)
  })
}

test "removing drives.json brings back no failure, and no later repair is missed" with scenarios {
  with_library(() => {
    expect finish_work() == 0
    operator("down", "d2")
    for _ in 0..each(0..3) { repair("d1") }
    Hardware.break_job("load d1 AL8", 1)
    ask_for(["AL8.1"])
    expect finish_work() == 1

    Hardware.break_job("load d1 AL8", 0)
    remove_file("spool/drives.json")
    only_d1 = "work spool --library robot --drive d1=L8 --until-done --space"
    expect run_command("{only_d1} 1").exit_code == 1
    for _ in 0..each(0..3) { repair("d1") }
    expect run_command("{only_d1} 10").exit_code == 0 and has_landed("AL8.1")
  })
}
