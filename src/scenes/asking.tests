// `ask` puts requests on record, and refuses the lines that it can't (rule 4).
import io
import tasks
import server/scenarios { CommandResult, power_loss, read_file, run_command, write_file }
import ./helpers/bad_records { BadRecord, leave_bad_record }
import ./helpers/commands { run_ask }
import ./helpers/folder { is_waiting }
import ./helpers/machines { with_tool }

test "ask names each request that it has put on record" with scenarios {
  with_tool(() => {
    expect run_ask("AL8 7 100\n\nBL8 0 0") == CommandResult { stdout: "AL8.7\nBL8.0\n" }
    write_file("list", "CL8 1 5\r\n")
    expect run_command("ask spool list") == CommandResult { stdout: "CL8.1\n" }
    power_loss()
    expect ["AL8.7", "BL8.0", "CL8.1"].all(is_waiting)
  })
}

test "a line that's refused doesn't stop the others" with scenarios {
  with_tool(() => {
    expect run_ask("AL8 7 100\nAL8 8\nAL8 7 101\nAL8 9 1\n") == CommandResult {
      exit_code: 1,
      stdout: "AL8.7\nAL8.9\n",
      stderr: "recall: line 2: expected CARTRIDGE POSITION SIZE\n"
        + "recall: line 3: that file is already waiting, with a size of 100\n",
    }
  })
}

test "spacing and leading zeros don't matter in a line, but capitals, signs and units do"
    with scenarios {
  with_tool(() => {
    expect run_ask("al8 1 5\nAL8 -1 5\nAL8 1 2G\n AL8\t012  5\nAL8 12 5\n") == CommandResult {
      exit_code: 1,
      stdout: "AL8.12\nAL8.12\n",
      stderr: "recall: line 1: a cartridge's label is 1 to 32 capitals and digits\n"
        + "recall: line 2: the position has to be a whole number, from 0 up\n"
        + "recall: line 3: the size has to be a number of bytes, from 0 up\n",
    }
  })
}

test "asking again keeps the first request's place in line" with scenarios {
  with_tool(() => {
    _ = run_ask("AL8 7 100")
    first = read_file("spool/waiting/AL8.7")
    scenarios.wait(5s)
    expect run_ask("AL8 7 100") == CommandResult { stdout: "AL8.7\n" }
    expect read_file("spool/waiting/AL8.7") == first
  })
}

test "a request whose record is damaged isn't said to be on record" with scenarios {
  with_tool(() => {
    write_file("spool/waiting/AL8.7", "junk")
    expect run_ask("AL8 7 100") == CommandResult {
      exit_code: 1,
      stderr: "recall: line 1: that file already has a record, which can't be read\n",
    }
  })
}

test "a record of another file isn't taken for the request's" with scenarios {
  with_tool(() => {
    _ = run_ask("AL8 8 100")
    io.copy_file("spool/waiting/AL8.8", "spool/waiting/AL8.7")
    result = run_ask("AL8 7 100")
    expect result.exit_code == 1 and result.stdout == ""
  })
}

test "any record that the worker would skip is refused, and the next line is taken" with scenarios {
  with_tool(() => {
    leave_bad_record(each(BadRecord.all))
    result = run_ask("AL8 7 100\nAL8 9 1")
    expect result.exit_code == 1 and result.stdout == "AL8.9\n"
  })
}

test "of two people who give different sizes at once, just one is accepted" with scenarios {
  with_tool(() => {
    results = simulate(only: [], () => tasks.map_index(2, size => run_ask("AL8 7 {size}")))
    expect results.count(result => result.exit_code == 0) == 1
  })
}

test "whatever fails, a request that ask has named is on record" with scenarios {
  with_tool(() => {
    result = simulate(() => run_ask("AL8 1 10\nAL8 2 10\n"))
    power_loss()
    expect result.stdout.lines().all(is_waiting)
  })
}
