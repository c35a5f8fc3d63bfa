// Reads wait for disk space, and private folders stop nobody (rules 1 and 8).
import file_details
import io
import server/scenarios { becomes_true, remove_file, start_command, wait, write_file }
import ./helpers/commands { ask_for, cancel, finish_work, repair, run_ask, start_worker, work }
import ./helpers/folder { has_landed, is_waiting, leave_on_record, report_on, request_for }
import ./helpers/hardware { Hardware, Tapes, has_begun, reads, with_library }

with Hardware = Tapes.new()

test "reads wait for disk space, and go on when a file is taken away" with scenarios {
  with_library(() => {
    ask_for(["AL8.1", "AL8.2", "AL8.3"])
    worker = start_worker(space: 29)
    wait(30s)
    expect reads().size == 2 and worker.stderr().count("is waiting for disk space") == 1
    remove_file("spool/files/AL8.1")
    expect becomes_true(10s, () => has_landed("AL8.3"))
  })
}

test "a wait for space is logged again for a new request, but not after another drive's repair"
    with scenarios {
  with_library(() => {
    write_file("spool/files/old", "x")
    leave_on_record(request_for("AL8", 1, (:d2, :load)))
    worker = start_worker(space: 10)
    wait(10500ms)
    repair("d2")
    wait(5s)
    expect worker.stderr().count("AL8.1 is waiting for disk space") == 1

    cancel(["AL8.1"])
    ask_for(["AL8.1"])
    wait(5s)
    expect worker.stderr().count("AL8.1 is waiting for disk space") == 2
  })
}

test "files that are sorted into a folder still take their space" with scenarios {
  with_library(() => {
    write_file("spool/files/mine/old", "x".repeat(100_000))
    ask_for(["AL8.1"])
    _worker = start_worker(space: 10_000)
    wait(30s)
    expect reads().is_empty()
    remove_file("spool/files/mine/old")
    expect becomes_true(10s, () => has_landed("AL8.1"))
  })
}

test "no read starts if the disk itself is full" with scenarios {
  with_library(() => {
    ask_for(["AL8.1"])
    worker = start_worker()
    expect becomes_true(20s, () => has_begun("load d1 AL8"))
    scenarios.set_disk_fault(:full)
    wait(20s)
    expect reads().is_empty() and is_waiting("AL8.1") and worker.stderr().contains("is put off")
    scenarios.set_disk_fault(:ok)
    expect becomes_true(90s, () => has_landed("AL8.1"))
  })
}

test "a file that's larger than the file system allows is reported" with scenarios {
  with_library(() => {
    scenarios.main_host().edit_disk(disk => { disk.max_file_size = 5000 })
    _ = run_ask("AL8 1 5001")
    _worker = start_worker(space: 10_000)
    expect becomes_true(1m, () => report_on("AL8.1") is not none)
    expect (report_on("AL8.1") else "").contains("the disk can't hold a file that large")
  })
}

test "a private folder under files/ doesn't stop the worker" with scenarios {
  with_library(() => {
    write_file("spool/files/private/notes", "mine")
    file_details.chmod("spool/files/private", each(0o000, 0o444))
    ask_for(["AL8.1"])
    expect finish_work() == 0 and has_landed("AL8.1")
  })
}

test "whenever a folder is made private, and whatever its name, others' files land" with scenarios {
  set_time_limit(120s)
  with_library(() => {
    folder: Path = "spool/files/{each("mine", "AL8.1", "two\nlines")}"
    io.make_folders(folder)
    io.save("{folder}/notes", "mine")
    ask_for(["AL8.1", "AL8.2", "BL7.1"])
    worker = start_command("{work} --space 1000 --until-done")
    wait(500ms + 4s * each(0..4))
    file_details.chmod(folder, 0)
    expect worker.wait_for_exit(30s) == 0 and has_landed("AL8.2") and has_landed("BL7.1")
  })
}

test "a private folder is logged once, and counts again when it's opened" with scenarios {
  with_library(() => {
    folder: Path = "spool/files/mine/2019"
    write_file("spool/files/mine/2019/old", "x".repeat(1000))
    file_details.chmod(folder, each(0o000, 0o444))
    ask_for(["AL8.1"])
    worker = start_worker(space: 1000)
    expect becomes_true(20s, () => has_landed("AL8.1"))

    file_details.chmod(folder, 0o755)
    wait(2s)
    ask_for(["AL8.2"])
    wait(20s)
    expect reads().size == 1 and worker.stderr().count("spool/files/mine/2019") == 1

    file_details.chmod(folder, 0)
    expect becomes_true(20s, () => has_landed("AL8.2"))
    worker.signal(:term)
    expect worker.wait_for_exit(20s) == 0 and worker.stderr().count("spool/files/mine/2019") == 2
  })
}
