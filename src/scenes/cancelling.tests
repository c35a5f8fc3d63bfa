// `cancel` takes a request off the record for good, leaves a report, and touches no other (rules 4,
// 13 and 14).
import file_details
import io
import tasks
import server/scenarios { CommandResult, power_loss, read_file, run_command, write_file }
import ./helpers/bad_records { BadRecord, leave_bad_record }
import ./helpers/commands { expect_run, is_refused, run_ask, run_cancel, two_drives }
import ./helpers/folder { cancelled_report, is_waiting, report_on }
import ./helpers/machines { with_echo, with_failing, with_tool }

// What's there for the name before it's cancelled.
type Found = waiting | reported_and_waiting | damaged

test "a mistyped size is cancelled and corrected, and what has landed isn't waiting"
    with scenarios {
  with_echo(() => {
    _ = run_ask("AL8 1 14\nAL8 2 41\nBL7 1 14\n")
    expect run_cancel("BL7.1\n\n  AL8.2 \n") == CommandResult { stdout: "BL7.1\nAL8.2\n" }
    expect run_ask("AL8 2 14\n") == CommandResult { stdout: "AL8.2\n" }
    expect io.list_names("spool/failed") == ["AL8.2", "BL7.1"]
    expect_run("--space 1G --drive d1=L8", 0, "AL8.2 has landed")
    expect run_cancel("AL8.1\n")
      == CommandResult { exit_code: 1, stderr: "recall: line 1: that file is not waiting\n" }
    expect io.list_names("spool/files") == ["AL8.1", "AL8.2"]
    expect io.list_names("spool/failed") == ["BL7.1"]
  })
}

test "a line that cancel refuses stops no other, and changes no request" with scenarios {
  with_tool(() => {
    _ = run_ask("AL8 1 14\nCL8 5 14")
    write_file("spool/waiting/DL8.2", "junk")
    write_file("names.txt", "../waiting/AL8.1\nCL8.5\nCL8.5\nDL8.2\n")
    expect run_command("cancel spool names.txt") == CommandResult {
      exit_code: 1,
      stdout: "CL8.5\nDL8.2\n",
      stderr: "recall: line 1: expected a name, such as PH0001L8.12\n"
        + "recall: line 3: that file is not waiting\n",
    }

    expect run_ask("AL8 1 99\nCL8 5 99\nDL8 2 99\n") == CommandResult {
      exit_code: 1,
      stdout: "CL8.5\nDL8.2\n",
      stderr: "recall: line 1: that file is already waiting, with a size of 14\n",
    }
  })
}

test "cancel doesn't create a folder that's mistyped" with scenarios {
  with_tool(() => {
    expect run_cancel("AL8.1").stderr.contains("not waiting") and not io.exists("spool")
  })
}

test "any record can be cancelled, even if its file's was before" with scenarios {
  with_tool(() => {
    kind = each(BadRecord.all)
    for _ in 0..2 {
      leave_bad_record(kind)
      other = read_file("spool/waiting/AL8.8")
      expect run_cancel("AL8.7") == CommandResult { stdout: "AL8.7\n" }
      expect run_ask("AL8 7 5").exit_code == 0 and run_cancel("AL8.7").exit_code == 0
      expect io.list_names("spool/waiting") == ["AL8.8"]
      expect read_file("spool/waiting/AL8.8") == other
    }
  })
}

test "cancel takes turns with another cancel, or with a new size" with scenarios {
  with_tool(() => {
    _ = run_ask("AL8 7 100")
    (cancels, asked) = simulate(
      only: [],
      () => tasks.all(() => tasks.map_index(2, _ => run_cancel("AL8.7")), () => run_ask("AL8 7 5")),
    )

    cancelled = cancels.count(result => result.exit_code == 0)
    expect cancelled >= 1 and Int(is_waiting("AL8.7")) == 1 + Int(asked.exit_code == 0) - cancelled
    expect cancels.all(result => result.exit_code == 0 or result.stderr.contains("not waiting"))
  })
}

test "whatever fails, what cancel has named stays gone, and the rest stays as it was"
    with scenarios {
  with_tool(() => {
    _ = run_ask("AL8 1 10\nAL8 2 10\nAL8 3 10")
    other = read_file("spool/waiting/AL8.3")
    results = simulate(() => [run_cancel("AL8.1\nAL8.2"), run_cancel("AL8.1")])
    power_loss()
    expect not results.any(result => result.stdout.lines().any(is_waiting))
    if results[1].stderr.contains("not waiting") { expect not is_waiting("AL8.1") }
    expect read_file("spool/waiting/AL8.3") == other
  })
}

test "whoever else asked for a cancelled file finds a report that says so" with scenarios {
  with_failing("load", () => {
    if each(true, false) {
      _ = run_ask("AL8 1 14")
      expect_run(two_drives, 0, "AL8.1 is reported")
    }

    for _person in 0..2 { expect run_ask("AL8 1 14").exit_code == 0 }
    expect run_cancel("AL8.1\n") == CommandResult { stdout: "AL8.1\n" }
    expect report_on("AL8.1") == cancelled_report
    expect_run(two_drives, 0, "stopped")
    expect report_on("AL8.1") == cancelled_report

    expect run_command("ask spool spool/failed/AL8.1") == CommandResult {
      exit_code: 1,
      stderr: "recall: line 1: a cartridge's label is 1 to 32 capitals and digits\n",
    }
  })
}

test "whatever fails as people cancel at once, a request is waiting or its report says why not"
    with scenarios {
  set_time_limit(120s)
  with_tool(() => {
    found = each(Found.all)
    if found is :damaged { leave_bad_record(:full_folder) } else { _ = run_ask("AL8 7 100") }
    if found is :reported_and_waiting { write_file("spool/failed/AL8.7", "an old reason") }
    results = simulate(() => tasks.map_index(2, _ => run_cancel("AL8.7\nAL8.9")))
    if each(true, false) { power_loss() }

    if io.exists("spool/waiting/AL8.7") {
      expect results.all(result => result.stdout == "")
    } else {
      expect report_on("AL8.7") == cancelled_report
    }

    expect report_on("AL8.9") is none
  })
}

test "a cancellation that isn't allowed leaves the request and its earlier report as they were"
    with scenarios {
  with_tool(() => {
    _ = run_ask("AL8 1 14\nAL8 2 14")
    _ = run_cancel("AL8.2")
    if each(true, false) { write_file("spool/failed/AL8.1", "an old reason") }
    file_details.chmod("spool/{each("waiting", "cancelled", "failed")}", 0o555)
    write_file("names", "AL8.1")
    expect is_refused("cancel spool names")
  })
}

test "a report is replaced even if it can't be written to, as another user's can't" with scenarios {
  with_failing("load", () => {
    _ = run_ask("AL8 1 14")
    write_file("spool/failed/AL8.1", "an old reason")
    file_details.chmod("spool/failed/AL8.1", each(0o444, 0))
    expect run_cancel("AL8.1").exit_code == 0 and report_on("AL8.1") == cancelled_report

    file_details.chmod("spool/failed/AL8.1", 0o444)
    _ = run_ask("AL8 1 15")
    expect_run(two_drives, 0, "AL8.1 is reported")
    expect (report_on("AL8.1") else "").starts_with("AL8 1 15\n")
    expect io.list_names("spool/failed") == ["AL8.1"]
  })
}
