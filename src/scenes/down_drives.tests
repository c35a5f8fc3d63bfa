// A drive that's down gets no load or read until it's put up (rules 11 and 12).
import io
import tasks
import server/scenarios {
  becomes_true, power_loss, read_file, run_command, start_command, wait, write_file,
}
import ./helpers/commands {
  ask_for, finish_work, holds_logged, is_refused, listed, operator, says, start_with, start_worker,
  work,
}
import ./helpers/folder { has_landed, is_waiting, report_on }
import ./helpers/hardware { Hardware, Tapes, has_begun, jobs_of, with_library }
import ./helpers/machines { with_echo }

with Hardware = Tapes.new()

test "drives lists the latest start's drives, and any other that has a cartridge" with scenarios {
  with_echo(() => {
    expect says("drives spool", "") and not io.exists("spool")
    start = "work spool --library echo --space 1G --until-done"
    expect run_command("{start} --drive d1=L8 --drive gone=L8").exit_code == 0
    expect run_command("{start} --drive d2=L8 --drive d10=L8 --drive Z=L8").exit_code == 0
    for name in ["d1", "d2", "d2.bak"] { write_file("spool/drives/{name}", "AL8") }
    write_file("spool/drives/d3", "not a label")
    expect says("drives spool", "Z up -\nd1 absent AL8\nd10 up -\nd2 up AL8\n")
  })
}

test "a drive stays down until it's put up, even through a start that leaves it out"
    with scenarios {
  with_echo(() => {
    expect is_refused("down spool d1") and is_refused("up spool d1")
    start_with("--drive d1=L8 --drive d2=L8")
    for _ in 0..2 { expect says("down spool d1", "d1 is down\n") }
    power_loss()

    start_with("--drive d2=L8")
    write_file("spool/drives/d1", "AL8")
    for drive in ["d1", "d9", "../d2"] {
      expect is_refused("down spool {drive}") and is_refused("up spool {drive}")
    }

    start_with("--drive d1=L8 --drive d2=L8")
    expect says("drives spool", "d1 down -\nd2 up -\n")
    for _ in 0..2 { expect says("up spool d1", "d1 is up\n") }
    power_loss()
    expect says("drives spool", "d1 up -\nd2 up -\n")
  })
}

test "no change is lost when two operators and a start come at once" with scenarios {
  with_echo(() => {
    drives = "--drive d1=L8 --drive d2=L8"
    start_with(drives)
    _ = simulate(
      only: [],
      () => tasks.all(
        () => start_with("{drives} --drive d3=L8"),
        () => tasks.each_index(2, i => {
          expect says("down spool d{i + 1}", "d{i + 1} is down\n")
        }),
      ),
    )
    expect says("drives spool", "d1 down -\nd2 down -\nd3 up -\n")
  })
}

test "whatever fails, a drive that's said to be down is on record as down" with scenarios {
  with_echo(() => {
    start_with("--drive d1=L8")
    results = simulate(() => [run_command("down spool d1"), run_command("down spool d1")])
    power_loss()
    listed = run_command("drives spool").stdout
    expect listed == "d1 down -\n"
      or (listed == "d1 up -\n" and results.all(result => result.stdout == ""))
  })
}

test "a drive is taken down in the middle of a pass, and put back after a repair" with scenarios {
  with_library(() => {
    ask_for(["AL8.1", "AL8.2"])
    worker = start_worker()
    expect becomes_true(20s, () => has_begun("read d1 AL8 1"))
    operator("down", "d1")
    expect becomes_true(1100ms, () => worker.stderr().contains("d1 is down"))
    expect listed() == "d1 down AL8\nd2 up -\n"
    expect becomes_true(30s, () => has_landed("AL8.2")) and has_landed("AL8.1")
    expect jobs_of("d1") == ["unload d1", "load d1 AL8", "read d1 AL8 1", "unload d1"]
    expect listed() == "d1 down -\nd2 up AL8\n"

    ask_for(["BL8.1"])
    operator("up", "d1")
    expect becomes_true(30s, () => has_landed("BL8.1"))
    expect jobs_of("d1")[4..] == ["unload d1", "load d1 BL8", "read d1 BL8 1"]
    expect worker.stderr().count("d1 is down") == 1 and worker.stderr().count("d1 is up") == 1
  })
}

test "a drive that was down for just a moment is unloaded, and one that wasn't isn't"
    with scenarios {
  with_library(() => {
    worker = start_worker()
    wait(10s)
    operator("up", "d2")
    for verb in ["down", "up"] { operator(verb, "d1") }
    wait(10s)
    expect Hardware.jobs() == ["unload d1", "unload d2", "unload d1"]
    expect worker.stderr().lines().filter(line => line.contains(" is "))
      == ["d1 is down", "d1 is up"]
  })
}

test "the job of a drive that goes down counts as usual, and only then is the rest held"
    with scenarios {
  set_time_limit(120s)
  with_library(() => {
    job = each("load d2 BL7", "read d2 BL7 1")
    exit_code = each(0, 1, 75)
    Hardware.break_job(job, u8(exit_code))
    ask_for(["BL7.1", "BL7.2"])
    worker = start_command("{work} --space 1000 --until-done")
    expect becomes_true(20s, () => has_begun(job))
    operator("down", "d2")

    held: List<Text> = match (job.starts_with("load"), exit_code) {
      (true, 1) => []
      (false, 0 | 1) => ["BL7.2"]
      else => ["BL7.1", "BL7.2"]
    }

    expect worker.wait_for_exit(30s) == if held.is_empty() { 0 } else { 1 }
    expect holds_logged(worker).sorted() == held.map(name => "{name} is held: its drives are down")
    expect io.list_names("spool/waiting") == held and Hardware.loaded().is_empty()
    expect (report_on("BL7.1") is not none) == (exit_code == 1)
  })
}

test "whenever a drive goes down, a power cut gets it no load or read" with scenarios {
  set_time_limit(120s)
  with_library(() => {
    names: [Str] = ["AL8.1", "AL8.2", "BL8.1"]
    ask_for(names)
    _worker = start_worker()
    wait(500ms + 2s * each(0..8))
    begun = jobs_of("d1").size
    operator("down", "d1")
    wait(each(0s, 5s))
    scenarios.power_loss()

    had_tape = not listed().contains("d1 down -")
    before_restart = jobs_of("d1").size
    expect finish_work() == 0 and names.all(has_landed) and Hardware.loaded().is_empty()
    expect jobs_of("d1")[begun..].all(job => job == "unload d1")
    expect jobs_of("d1").size - before_restart == if had_tape { 1 } else { 0 }
  })
}

test "a damaged roster isn't taken to mean that every drive is up" with scenarios {
  with_library(() => {
    expect finish_work() == 0
    operator("down", "d1")
    worker = start_worker()
    wait(10s)
    write_file("spool/drives.json", "junk")
    expect worker.wait_for_exit(20s) == 1 and worker.stderr().count("drives.json is damaged") == 1
    expect finish_work() == 1 and run_command("up spool d1").exit_code == 1
    expect jobs_of("d1") == ["unload d1"]
  })
}

test "whatever fails, a drive that's down gets no job, and what needs it stays on record"
    with scenarios {
  set_time_limit(120s)
  with_library(() => {
    expect finish_work() == 0
    operator("down", "d2")
    ask_for(["AL8.1", "BL7.1"])
    record = read_file("spool/waiting/BL7.1")
    simulate(() => {
      worker = start_command("{work} --space 1000 --until-done")
      if worker.wait_for_exit(1m) is none { worker.signal(:term) }
      expect (worker.wait_for_exit(24h) else panic("a drain ends")) != 0
        or not worker.stderr().contains("is held")
    })

    scenarios.power_loss()
    expect finish_work() == 1 and jobs_of("d2") == ["unload d2"]
    expect read_file("spool/waiting/BL7.1") == record
    expect has_landed("AL8.1") or is_waiting("AL8.1")
  })
}
