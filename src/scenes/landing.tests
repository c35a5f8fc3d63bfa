// No request is lost, and nothing in files/ is replaced (rule 4).
import file_details
import io
import server/scenarios { becomes_true, read_file, run_command, start_command, write_file }
import ./helpers/commands { ask_for, expect_run, finish_work, run_ask, start_worker, work }
import ./helpers/folder { contents_of, has_landed, is_waiting, report_on }
import ./helpers/hardware { Hardware, Tapes, has_begun, reads, with_library }
import ./helpers/machines { with_echo }

with Hardware = Tapes.new()

// What people may leave in files/ that isn't the file that was asked for.
type Clutter = other_file | folder | pipe | link_out | link_in | link_to_nothing | link_to_itself

fn leave(clutter: Clutter) {
  at: Path = "spool/files/AL8.1"
  for elsewhere in ["home/mine", "spool/files/mine"] { write_file(elsewhere, "ten bytes!") }
  match clutter {
    :other_file => write_file("spool/files/AL8.1", "my notes")
    :folder => io.make_folders(at)
    :pipe => file_details.make_pipe(at, 0o644)
    :link_out => file_details.make_symlink("../../home/mine", at)
    :link_in => file_details.make_symlink("mine", at)
    :link_to_nothing => file_details.make_symlink("nothing", at)
    :link_to_itself => file_details.make_symlink("AL8.1", at)
  }
}

test "whatever fails, each request is waiting, has landed whole or is reported" with scenarios {
  set_time_limit(120s)
  with_library(() => {
    names: [Str] = ["AL8.1", "AL8.2"]
    Hardware.break_job("read d1 AL8 2", 1)
    ask_for(names)
    exit_code = simulate(() => {
      // The worker waits out a full disk or a library that's down, so it has to be told to stop.
      worker = start_command("{work} --space 1000 --until-done")
      if worker.wait_for_exit(1m) is none { worker.signal(:term) }
      worker.wait_for_exit(24h) else panic("a drain ends")
    })

    if exit_code == 0 { expect Hardware.loaded().is_empty() }

    scenarios.power_loss()
    for name in names {
      expect is_waiting(name) or has_landed(name) or report_on(name) is not none
      expect has_landed(name) or read_file("spool/files/{name}") is none
    }

    expect finish_work() == 0 and Hardware.loaded().is_empty()
    expect not names.any(is_waiting)

    // The faults reach the library's program too, so both drives may really fail.
    for name in names {
      report = report_on(name) else ""
      expect has_landed(name) or (report.contains(" on d1: ") and report.contains(" on d2: "))
    }
  })
}

test "a worker that can't land a file empties the drives, and keeps the request" with scenarios {
  with_library(() => {
    ask_for(["AL8.1"])
    worker = start_worker()
    expect becomes_true(20s, () => has_begun("read d1 AL8 1"))
    file_details.chmod("spool/files", 0o555)
    expect worker.wait_for_exit(20s) == 1 and worker.stderr().contains("the spool failed")
    expect Hardware.loaded().is_empty() and is_waiting("AL8.1")
  })
}

test "a request that needs no read ends at once, even one that would be held" with scenarios {
  with_library(() => {
    tape = each("AL8", "AL9")
    write_file("spool/files/{tape}.1", contents_of("{tape}.1"))
    write_file("spool/files/{tape}.2", "abc")
    ask_for(["{tape}.1", "{tape}.2"])
    expect finish_work() == 0 and reads().is_empty() and not is_waiting("{tape}.1")
    expect report_on("{tape}.1") is none
    expect report_on("{tape}.2") == "{tape} 2 10\nthe file has landed, with 3 bytes\n"
  })
}

test "a file of another size that has the request's name is kept, and reported" with scenarios {
  with_echo(() => {
    _ = run_ask("AL8 1 14")
    write_file("spool/files/AL8.1", "abc")
    expect_run(
      "--space 1G --drive d1=L8",
      0,
      "AL8.1 is reported: the file has landed, with 3 bytes",
    )
    expect read_file("spool/files/AL8.1") == "abc"
  })
}

test "a folder that has a request's name isn't taken for its file" with scenarios {
  with_library(() => {
    write_file("spool/files/AL8.1/notes", "mine")
    _ = run_ask("AL8 1 4096")  // That's the size of a folder.
    expect run_command("{work} --space 1G --until-done").exit_code == 0 and reads().is_empty()
    expect report_on("AL8.1")
      == "AL8 1 4096\nits name in files/ is taken by something that isn't a file\n"
  })
}

test "a link that's left in place of a file doesn't stop the worker" with scenarios {
  with_library(() => {
    ask_for(["AL8.1", "BL7.1"])
    write_file("home/AL8.1", contents_of("AL8.1"))
    file_details.make_symlink("../../home/AL8.1", "spool/files/AL8.1")
    expect finish_work() == 0 and has_landed("BL7.1")
    expect report_on("AL8.1")
      == "AL8 1 10\nits name in files/ is taken by something that isn't a file\n"
  })
}

test "a file that's put in files/ during the read isn't overwritten" with scenarios {
  with_library(() => {
    ask_for(["AL8.1"])
    worker = start_command("{work} --space 1000 --until-done")
    expect becomes_true(20s, () => has_begun("read d1 AL8 1"))
    write_file("spool/files/AL8.1", "my notes")
    expect worker.wait_for_exit(20s) == 0
    expect read_file("spool/files/AL8.1") == "my notes"
    expect report_on("AL8.1") == "AL8 1 10\nthe file has landed, with 8 bytes\n"
  })
}

test "whatever has a request's name is left alone and reported, and others land" with scenarios {
  set_time_limit(120s)
  with_library(() => {
    ask_for(["AL8.1", "AL8.2"])
    clutter = each(Clutter.all)
    during = each("", "load d1 AL8", "read d1 AL8 1")
    if during.is_empty() { leave(clutter) }
    worker = start_command("{work} --space 1000 --until-done")
    if not during.is_empty() {
      expect becomes_true(20s, () => has_begun(during))
      leave(clutter)
    }

    left = io.stat_no_follow("spool/files/AL8.1")
    expect worker.wait_for_exit(30s) == 0 and has_landed("AL8.2")
    expect report_on("AL8.1") is not none and io.stat_no_follow("spool/files/AL8.1") == left
    expect io.list_names("spool/partial").is_empty()
  })
}
