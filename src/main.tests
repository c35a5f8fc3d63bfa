// These tests run the real main on a simulated machine.
import file_details
import tasks
import server/scenarios { CommandResult, power_loss, read_file, run_command, write_file }
import ./scenes/helpers/bad_records { BadRecord, leave_bad_record }
import ./scenes/helpers/commands {
  expect_run, is_refused, listed, run_ask, run_cancel, says, start_with, two_drives,
}
import ./scenes/helpers/folder { cancelled_report, is_waiting, report_on }
import ./scenes/helpers/machines { with_echo, with_failing, with_tool }

test "drives lists the latest start's drives, and any other that has a cartridge" with scenarios {
  with_echo(() => {
    expect says("drives spool", "") and not io.exists("spool")
    start = "work spool --library echo --space 1G --until-done"
    expect run_command("{start} --drive d1=L8 --drive gone=L8").exit_code == 0
    expect run_command("{start} --drive d2=L8 --drive d10=L8 --drive Z=L8").exit_code == 0
    for name in ["d1", "d2", "d2.bak"] { write_file("spool/drives/{name}", "AL8") }
    write_file("spool/drives/d3", "not a label")
    expect says("drives spool", "Z up -\nd1 absent AL8\nd10 up -\nd2 up AL8\n")
  })
}

test "a drive stays down until it's put up, even through a start that leaves it out"
    with scenarios {
  with_echo(() => {
    expect is_refused("down spool d1") and is_refused("up spool d1")
    start_with("--drive d1=L8 --drive d2=L8")
    for _ in 0..2 { expect says("down spool d1", "d1 is down\n") }
    power_loss()

    start_with("--drive d2=L8")
    write_file("spool/drives/d1", "AL8")
    for drive in ["d1", "d9", "../d2"] {
      expect is_refused("down spool {drive}") and is_refused("up spool {drive}")
    }

    start_with("--drive d1=L8 --drive d2=L8")
    expect says("drives spool", "d1 down -\nd2 up -\n")
    for _ in 0..2 { expect says("up spool d1", "d1 is up\n") }
    power_loss()
    expect says("drives spool", "d1 up -\nd2 up -\n")
  })
}

test "no change is lost when two operators and a start come at once" with scenarios {
  with_echo(() => {
    drives = "--drive d1=L8 --drive d2=L8"
    start_with(drives)
    _ = simulate(
      only: [],
      () => tasks.all(
        () => start_with("{drives} --drive d3=L8"),
        () => tasks.each_index(2, i => {
          expect says("down spool d{i + 1}", "d{i + 1} is down\n")
        }),
      ),
    )
    expect says("drives spool", "d1 down -\nd2 down -\nd3 up -\n")
  })
}

test "whatever fails, a drive that's said to be down is on record as down" with scenarios {
  with_echo(() => {
    start_with("--drive d1=L8")
    results = simulate(() => [run_command("down spool d1"), run_command("down spool d1")])
    power_loss()
    listed = run_command("drives spool").stdout
    expect listed == "d1 down -\n"
      or (listed == "d1 up -\n" and results.all(result => result.stdout == ""))
  })
}

test "emptied forgets the cartridge of a down or absent drive, and refuses any other"
    with scenarios {
  with_echo(() => {
    expect is_refused("emptied spool d1")
    start_with("--drive d1=L8 --drive d2=L8")
    for name in ["d1", "d2", "d3"] { write_file("spool/drives/{name}", "AL8") }
    _ = run_command("down spool d1")
    for drive in ["d2", "d9", "../lock"] { expect is_refused("emptied spool {drive}") }
    for drive in ["d1", "d1", "d3"] { expect says("emptied spool {drive}", "{drive} is empty\n") }
    power_loss()
    expect says("drives spool", "d1 down -\nd2 up AL8\n") and is_refused("emptied spool d3")
  })
}

test "a cartridge in an absent drive is sent to no other until that's emptied" with scenarios {
  with_echo(() => {
    _ = run_ask("AL8 1 14")
    write_file("spool/drives/d1", "AL8")
    expect_run("--space 1G --drive d2=L8", 1, "AL8.1 is held: its cartridge is in d1")
    if each(true, false) {
      expect says("emptied spool d1", "d1 is empty\n")
      expect_run("--space 1G --drive d2=L8", 0, "AL8.1 has landed")
    } else {
      expect_run("--space 1G --drive d2=L8 --drive d1=L8", 0, "AL8.1 has landed")
    }
  })
}

// A library in which d1 fails every read.
fn dirty_head() -> u8 {
  words: List<Text> = Env.args().map(word => "{word}")
  if words[0] != "read" { return 0 }
  _ = tasks.sleep(100ms)
  if words[1] == "d1" { return io.report(1, "dirty head") }
  io.write_stdout("x") catch _ { return 1 }
  0
}

test "a drive with a dirty head goes down by itself, and stays down until it's put up"
    with scenarios {
  scenarios.run(main, autostart: false, other_programs: _ => dirty_head(), () => {
    options = "--space 1G --drive d2=L8 --drive d1=L7,L8"
    _ = run_ask("AL8 1 1\nAL8 2 1\nAL8 3 1\nBL8 1 1\nBL8 2 1\nBL8 3 1")
    expect_run(options, 0, "d1 is down: 3 strikes")
    _ = run_ask("CL7 1 1\nCL8 1 1")
    expect_run(options, 1, "CL7.1 is held: its drives are down")
    expect io.list_names("spool/files").size == 7 and io.list_names("spool/waiting") == ["CL7.1"]

    expect says("down spool d2", "d2 is down\n") and says("up spool d1", "d1 is up\n")
    expect is_refused("down spool d9") and says("drives spool", "d1 up -\nd2 down -\n")
  })
}

test "a mistyped size is cancelled and corrected, and what has landed isn't waiting"
    with scenarios {
  with_echo(() => {
    _ = run_ask("AL8 1 14\nAL8 2 41\nBL7 1 14\n")
    expect run_cancel("BL7.1\n\n  AL8.2 \n") == CommandResult { stdout: "BL7.1\nAL8.2\n" }
    expect run_ask("AL8 2 14\n") == CommandResult { stdout: "AL8.2\n" }
    expect io.list_names("spool/failed") == ["AL8.2", "BL7.1"]
    expect_run("--space 1G --drive d1=L8", 0, "AL8.2 has landed")
    expect run_cancel("AL8.1\n")
      == CommandResult { exit_code: 1, stderr: "recall: line 1: that file is not waiting\n" }
    expect io.list_names("spool/files") == ["AL8.1", "AL8.2"]
    expect io.list_names("spool/failed") == ["BL7.1"]
  })
}

test "a line that cancel refuses stops no other, and changes no request" with scenarios {
  with_tool(() => {
    _ = run_ask("AL8 1 14\nCL8 5 14")
    write_file("spool/waiting/DL8.2", "junk")
    write_file("names.txt", "../waiting/AL8.1\nCL8.5\nCL8.5\nDL8.2\n")
    expect run_command("cancel spool names.txt") == CommandResult {
      exit_code: 1,
      stdout: "CL8.5\nDL8.2\n",
      stderr: "recall: line 1: expected a name, such as PH0001L8.12\n"
        + "recall: line 3: that file is not waiting\n",
    }

    expect run_ask("AL8 1 99\nCL8 5 99\nDL8 2 99\n") == CommandResult {
      exit_code: 1,
      stdout: "CL8.5\nDL8.2\n",
      stderr: "recall: line 1: that file is already waiting, with a size of 14\n",
    }
  })
}

test "cancel doesn't create a folder that's mistyped" with scenarios {
  with_tool(() => {
    expect run_cancel("AL8.1").stderr.contains("not waiting") and not io.exists("spool")
  })
}

test "any record can be cancelled, even if its file's was before" with scenarios {
  with_tool(() => {
    kind = each(BadRecord.all)
    for _ in 0..2 {
      leave_bad_record(kind)
      other = read_file("spool/waiting/AL8.8")
      expect run_cancel("AL8.7") == CommandResult { stdout: "AL8.7\n" }
      expect run_ask("AL8 7 5").exit_code == 0 and run_cancel("AL8.7").exit_code == 0
      expect io.list_names("spool/waiting") == ["AL8.8"]
      expect read_file("spool/waiting/AL8.8") == other
    }
  })
}

test "cancel takes turns with another cancel, or with a new size" with scenarios {
  with_tool(() => {
    _ = run_ask("AL8 7 100")
    (cancels, asked) = simulate(
      only: [],
      () => tasks.all(() => tasks.map_index(2, _ => run_cancel("AL8.7")), () => run_ask("AL8 7 5")),
    )

    cancelled = cancels.count(result => result.exit_code == 0)
    expect cancelled >= 1 and Int(is_waiting("AL8.7")) == 1 + Int(asked.exit_code == 0) - cancelled
    expect cancels.all(result => result.exit_code == 0 or result.stderr.contains("not waiting"))
  })
}

test "whatever fails, what cancel has named stays gone, and the rest stays as it was"
    with scenarios {
  with_tool(() => {
    _ = run_ask("AL8 1 10\nAL8 2 10\nAL8 3 10")
    other = read_file("spool/waiting/AL8.3")
    results = simulate(() => [run_cancel("AL8.1\nAL8.2"), run_cancel("AL8.1")])
    power_loss()
    expect not results.any(result => result.stdout.lines().any(is_waiting))
    if results[1].stderr.contains("not waiting") { expect not is_waiting("AL8.1") }
    expect read_file("spool/waiting/AL8.3") == other
  })
}

test "whoever else asked for a cancelled file finds a report that says so" with scenarios {
  with_failing("load", () => {
    if each(true, false) {
      _ = run_ask("AL8 1 14")
      expect_run(two_drives, 0, "AL8.1 is reported")
    }

    for _person in 0..2 { expect run_ask("AL8 1 14").exit_code == 0 }
    expect run_cancel("AL8.1\n") == CommandResult { stdout: "AL8.1\n" }
    expect report_on("AL8.1") == cancelled_report
    expect_run(two_drives, 0, "stopped")
    expect report_on("AL8.1") == cancelled_report

    expect run_command("ask spool spool/failed/AL8.1") == CommandResult {
      exit_code: 1,
      stderr: "recall: line 1: a cartridge's label is 1 to 32 capitals and digits\n",
    }
  })
}

// What's there for the name before it's cancelled.
type Standing = waiting | reported_and_waiting | damaged

test "whatever fails as people cancel at once, a request is waiting or its report says why not"
    with scenarios {
  set_time_limit(120s)
  with_tool(() => {
    standing = each(Standing.all)
    if standing is :damaged { leave_bad_record(:full_folder) } else { _ = run_ask("AL8 7 100") }
    if standing is :reported_and_waiting { write_file("spool/failed/AL8.7", "an old reason") }
    results = simulate(() => tasks.map_index(2, _ => run_cancel("AL8.7\nAL8.9")))
    if each(true, false) { power_loss() }

    if io.exists("spool/waiting/AL8.7") {
      expect results.all(result => result.stdout == "")
    } else {
      expect report_on("AL8.7") == cancelled_report
    }

    expect report_on("AL8.9") is none
  })
}

test "a cancellation that isn't allowed leaves the request and its earlier report as they were"
    with scenarios {
  with_tool(() => {
    _ = run_ask("AL8 1 14\nAL8 2 14")
    _ = run_cancel("AL8.2")
    if each(true, false) { write_file("spool/failed/AL8.1", "an old reason") }
    file_details.chmod("spool/{each("waiting", "cancelled", "failed")}", 0o555)
    write_file("names", "AL8.1")
    expect is_refused("cancel spool names")
  })
}

test "a report is replaced even if it can't be written to, as another user's can't" with scenarios {
  with_failing("load", () => {
    _ = run_ask("AL8 1 14")
    write_file("spool/failed/AL8.1", "an old reason")
    file_details.chmod("spool/failed/AL8.1", each(0o444, 0))
    expect run_cancel("AL8.1").exit_code == 0 and report_on("AL8.1") == cancelled_report

    file_details.chmod("spool/failed/AL8.1", 0o444)
    _ = run_ask("AL8 1 15")
    expect_run(two_drives, 0, "AL8.1 is reported")
    expect (report_on("AL8.1") else "").starts_with("AL8 1 15\n")
    expect io.list_names("spool/failed") == ["AL8.1"]
  })
}

test "a failure after a repair counts as usual" with scenarios {
  with_failing("read", () => {
    expect_run(two_drives, 0, "stopped")
    for command in ["down spool d2", "down spool d1", "up spool d1"] { _ = run_command(command) }
    _ = run_ask("CL8 1 14")
    for _start in 0..2 {
      expect_run(two_drives, 1, "CL8.1 is held: its drives are down")
    }
  })
}
