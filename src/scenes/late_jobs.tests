// No load or read begins more than about a second after a `cancel` or a `down` (rules 11 and 13).
import io
import server/scenarios { start_command, wait }
import ./helpers/commands { ask_for, cancel, listed, operator, repair, run_ask, work }
import ./helpers/folder { has_landed }
import ./helpers/hardware { Hardware, Tapes, has_begun, reads, wait_for, with_library }

with Hardware = Tapes.new()

table holdup_at(which: Int) -> scenarios.DiskFault {
  0    => :slow(8s)
  1    => :stalled("spool/files")
  2    => :stalled("spool/drives")
  else => :stalled("spool/partial")
}

type Change = cancel | down | repair

test "whatever holds the worker up, and whenever, no job begins late after a cancel or a down"
    with scenarios {
  set_time_limit(120s)
  with_library(() => {
    ask_for(["AL8.1", "AL8.2", "BL8.1"])
    _worker = start_command("work spool --library robot --drive d1=L8 --space 1G --change-time 1s")
    wait(each(1500ms, 3500ms, 7500ms, 11500ms))
    holdup = holdup_at(each(0..4))
    scenarios.set_disk_fault(holdup, optional: true)
    wait(1s)

    // A sync that has begun stays slow, but the command's own are quick.
    if holdup is :slow(_) { scenarios.set_disk_fault(:ok) }
    change = each(Change.all)
    match change {
      // Cancelling a file that has been read would wait for its landing, which may be stalled.
      :cancel => for position in 1..=2 {
        if not has_begun("read d1 AL8 {position}") { cancel(["AL8.{position}"]) }
      }
      :down => operator("down", "d1")
      :repair => repair("d1")
    }

    wait(1s)
    in_time = Hardware.jobs().size
    wait(3s)
    scenarios.set_disk_fault(:ok)
    wait(40s)
    later = copy Hardware.jobs()[in_time..]
    match change {
      :cancel => expect not later.any(job => job.contains("AL8")) and has_landed("BL8.1")
      :down => expect later.all(job => job == "unload d1") and listed() == "d1 down -\n"
      :repair => expect later.first() == "unload d1" and io.list_names("spool/files").size == 3
    }
  })
}

test "a read that's called off isn't saved by a new request for its file, and blames nobody"
    with scenarios {
  with_library(() => {
    _ = run_ask("AL8 1 41")
    worker = start_command("{work} --space 1000 --until-done")
    wait_for("load d1 AL8")
    scenarios.set_disk_fault(:stalled("spool/partial"))
    wait(3s)
    cancel(["AL8.1"])
    ask_for(["AL8.1"])
    wait(3s)
    scenarios.set_disk_fault(:ok)
    expect worker.wait_for_exit(20s) == 0 and has_landed("AL8.1") and reads() == ["read d1 AL8 1"]
    expect worker.stderr().contains("d1: read AL8.1 is called off")
  })
}
