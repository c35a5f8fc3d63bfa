// A failed read is tried on another drive before it's reported (rule 5).
import server/scenarios { CommandResult, becomes_true, read_file, run_command, start_command, wait }
import ./helpers/commands {
  ask_for, expect_run, finish_work, run_ask, start_worker, two_drives, work,
}
import ./helpers/folder { has_landed, is_waiting, report_on }
import ./helpers/hardware { Hardware, Tapes, has_begun, reads, with_library }
import ./helpers/machines { with_echo, with_failing }

with Hardware = Tapes.new()

test "a failed read lands from another drive, or is reported after that one fails" with scenarios {
  with_library(() => {
    for job in ["read d1 AL8 1", "read d1 AL8 2", "read d2 AL8 2"] { Hardware.break_job(job, 1) }
    ask_for(["AL8.1", "AL8.2"])
    expect finish_work() == 0 and reads().size == 4
    expect has_landed("AL8.1") and report_on("AL8.1") is none
    expect read_file("spool/files/AL8.2") is none and read_file("spool/partial/AL8.2") is none
    expect report_on("AL8.2") == """
      AL8 2 10
      read on d1: exit code 1: clunk
      read on d2: exit code 1: clunk
      there are no more tries

      """
  })
}

test "a file that's shorter than was asked for is reported" with scenarios {
  with_echo(() => {
    _ = run_ask("AL8 1 15")
    expect_run("--space 1G --drive d1=L8", 0, "the file has 14 bytes, not 15")
    expect report_on("AL8.1")
      == "AL8 1 15\nread on d1: the file has 14 bytes, not 15\nthere are no more tries\n"
  })
}

test "after a power cut, the drives are emptied and a failure is remembered" with scenarios {
  with_library(() => {
    Hardware.break_job("read d1 AL8 1", 1)
    ask_for(["AL8.1", "AL8.2"])
    _worker = start_worker()
    expect becomes_true(30s, () => has_begun("read d1 AL8 2"))
    scenarios.power_loss()
    expect Hardware.loaded() == ["AL8"]
    expect finish_work() == 0 and has_landed("AL8.1") and has_landed("AL8.2")
    expect reads().count(job => job == "read d1 AL8 1") == 1
  })
}

test "a library that's down fails no request" with scenarios {
  with_library(() => {
    Hardware.break_job("load d2 BL7", 75)
    ask_for(["BL7.1"])
    _worker = start_worker()
    wait(30s)
    Hardware.break_job("load d2 BL7", 0)
    expect becomes_true(1m, () => has_landed("BL7.1"))
  })
}

test "a request that can never be served holds up no others, even when overdue" with scenarios {
  set_time_limit(120s)
  with_library(() => {
    scenarios.main_host().edit_disk(disk => { disk.max_file_size = 5000 })
    for drive in ["d1", "d2"] {
      for job in ["load {drive} GONEL8", "read {drive} AL8 0"] { Hardware.break_job(job, 1) }
    }

    wrong_sizes: List<Text> = [0, 9, 11, 5000, 5001, 10_001].map(size => "AL8 1 {size}")
    hopeless = each(wrong_sizes + ["AL8 0 10", "AL9 1 10", "GONEL8 1 10"])
    is_held = hopeless is "AL8 1 10001" | "AL9 1 10"
    name = run_ask(hopeless).stdout.trim()
    wait(2s)
    ask_for(["AL8.2", "BL8.1"])
    worker = start_command("{work} --space 10000 --overdue 1s --until-done")
    expect worker.wait_for_exit(1m) == if is_held { 1 } else { 0 }
    expect is_waiting(name) == is_held and (report_on(name) is none) == is_held
    expect has_landed("AL8.2") and has_landed("BL8.1")
  })
}

test "a reported file can be asked for again while the worker runs" with scenarios {
  with_library(() => {
    Hardware.break_job("read d2 BL7 1", 1)
    _worker = start_worker()
    ask_for(["BL7.1"])
    expect becomes_true(30s, () => report_on("BL7.1") is not none and not is_waiting("BL7.1"))
    Hardware.break_job("read d2 BL7 1", 0)
    ask_for(["BL7.1"])
    expect becomes_true(30s, () => has_landed("BL7.1") and report_on("BL7.1") is none)
  })
}

test "what a wrong start has reported can be asked for again from its report" with scenarios {
  with_failing("load", () => {
    _ = run_ask("AL8 1 14")
    expect_run(two_drives, 0, "AL8.1 is reported")
    again = run_command("ask spool spool/failed/AL8.1")
    expect again.exit_code == 1 and again.stdout == "AL8.1\n" and again.stderr.contains("line 2")
    expect run_ask("AL8 1 99\nAL8 1 14\n") == CommandResult {
      exit_code: 1,
      stdout: "AL8.1\n",
      stderr: "recall: line 1: that file is already waiting, with a size of 14\n",
    }
  })
}
