// A clean drain leaves every drive empty and every unread request on record (rule 3).
import server/scenarios { HostProcess, becomes_true, wait }
import ./helpers/commands { ask_for, finish_work, start_worker }
import ./helpers/folder { has_landed, is_waiting, report_on }
import ./helpers/hardware { Hardware, Tapes, has_begun, reads, with_library }

with Hardware = Tapes.new()

fn loads_and_reads_logged(worker: HostProcess) -> Int {
  worker.stderr().lines().count(line => line.words().list() is [_, "load" | "read", _])
}

test "a signal drains the worker, and the next run reads the rest" with scenarios {
  with_library(() => {
    ask_for(["AL8.1", "AL8.2"])
    worker = start_worker()
    expect becomes_true(20s, () => has_begun("read d1 AL8 1"))
    worker.signal(each(:term, :int, :hup))
    ask_for(["BL7.1"])
    expect worker.wait_for_exit(20s) == 0 and Hardware.loaded().is_empty()
    expect has_landed("AL8.1") and is_waiting("AL8.2") and is_waiting("BL7.1")
    expect finish_work() == 0 and reads().size == 3
  })
}

test "a drain at any moment empties the drives, and leaves the unread on record" with scenarios {
  set_time_limit(120s)
  with_library(() => {
    names: [Str] = ["AL8.1", "AL8.2", "BL7.1", "CL7.1"]
    Hardware.break_job("read d1 AL8 2", 1)
    ask_for(names)
    worker = start_worker()
    wait(500ms + 2s * each(0..16))
    begun = Hardware.jobs().size
    worker.signal(:term)
    expect worker.wait_for_exit(20s) == 0 and Hardware.loaded().is_empty()
    expect Hardware.jobs()[begun..].all(job => job.starts_with("unload"))

    scenarios.power_loss()
    for name in names {
      expect is_waiting(name) != has_landed(name) and report_on(name) is none
    }
  })
}

test "a signal that comes while a file is landing starts no other read" with scenarios {
  with_library(() => {
    ask_for(["AL8.1", "AL8.2"])
    worker = start_worker()
    expect becomes_true(20s, () => has_begun("read d1 AL8 1"))
    scenarios.set_disk_fault(:slow(2s))
    expect becomes_true(20s, () => has_landed("AL8.1"))
    worker.signal(:term)
    expect worker.wait_for_exit(1m) == 0 and reads() == ["read d1 AL8 1"]
  })
}

test "whatever a slow disk has the worker doing, a signal is heeded first" with scenarios {
  set_time_limit(120s)
  with_library(() => {
    Hardware.break_job("read d1 AL8 2", 1)
    ask_for(["AL8.1", "AL8.2", "AL8.3", "AL9.1", "BL7.1", "BL7.2"])
    worker = start_worker()
    wait(100ms)
    scenarios.set_disk_fault(:slow(700ms))
    wait(1500ms * each(0..20))
    chosen = loads_and_reads_logged(worker)
    worker.signal(:term)
    expect worker.wait_for_exit(1m) == 0 and loads_and_reads_logged(worker) == chosen
  })
}

test "a drain that leaves a cartridge in a drive says so" with scenarios {
  with_library(() => {
    ask_for(["AL8.1", "BL7.1"])
    worker = start_worker()
    expect becomes_true(30s, () => has_landed("BL7.1"))
    Hardware.break_job("unload d1", 1)
    worker.signal(:term)
    expect worker.wait_for_exit(20s) == 1 and Hardware.loaded() == ["AL8"]
    expect worker.stderr().contains("d1 may still hold AL8")
  })
}
