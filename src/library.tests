import exec { FakeExec, FakeStreams, Script, Scripts }
import net
import system { Disks, FakeDisk }

with Fs, Disk, Disks, FileInfo, FileControl = FakeDisk.new(),
  Exec, Scripts = FakeExec.new(),
  Net = FakeStreams.new()

fn library_that(script: Script) -> Library {
  Exec.register("robot", script)
  Library { program: system.any_setting("robot"), move_timeout: 1m, read_timeout: 1h }
}

fn read_five_bytes(script: Script) -> Outcome {
  request = Request { cartridge: "AL8", position: 7, size: 5, asked_at: Moment.epoch() }
  library_that(script).read("d1", request, io.create_new("out", none))
}

test "each job is one run of the program" {
  robot = library_that(Script { steps: [:stdout("moving")] })
  expect robot.load("d1", "AL8") == :done and robot.unload("d1") == :done
  expect read_five_bytes(Script { steps: [:stdout("he"), :sleep(59m), :stdout("llo")] }) == :done
  expect io.read_text("out") == "hello"
  expect Exec.calls.map(call => call.join(" "))
    == ["robot load d1 AL8", "robot unload d1", "robot read d1 AL8 7"]
}

test "a short file is a failure" {
  expect read_five_bytes(Script { steps: [:stdout("hell")] })
    == :failed("the file has 4 bytes, not 5")
}

test "a long file is a failure, and takes no more than its space" {
  expect read_five_bytes(Script { steps: [:stdout("hell"), :sleep(1s), :stdout("o!")] })
    == :failed("the file has more than 5 bytes")
  expect io.read("out").size <= 5
}

test "a failure has the program's last words, even if every byte arrived" {
  script = Script { code: 1, steps: [:stdout("hello"), :stderr("seeking\nbad checksum\n")] }
  expect read_five_bytes(script) == :failed("exit code 1: bad checksum")
}

test "a job that hangs is a failure" {
  expect library_that(Script { steps: [:sleep(2m)] }).load("d1", "AL8")
    == :failed("it took too long")
  expect read_five_bytes(Script { steps: [:sleep(2h)] }) == :failed("it took too long")
}

test "a library that's down isn't the cartridge's fault" {
  expect library_that(each(Script { code: 75 }, Script { runnable: false })).load("d1", "AL8")
    is :unavailable(_)
}
