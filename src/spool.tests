import system { Disks, FakeDisk }
import tasks
import ./requests { Failure }

with Fs, Disk, Disks, FileInfo, FileControl = FakeDisk.new()

const asked = Request { cartridge: "AL8", position: 7, size: 5, asked_at: Moment.epoch() }

fn spool_with_request() -> Spool {
  records = Spool.open("spool")
  _ = records.take_over()
  records.submit(asked)
  records
}

test "a file takes its whole size from the start, but is only seen once it has landed" {
  records = spool_with_request()
  file = records.reserve(asked)
  expect file.size() == 5 and records.occupant(asked) is none
  file.write_at(0, "hello")
  expect records.land(asked)
  expect io.read_text("spool/files/AL8.7") == "hello" and records.usage(expected: 0).bytes == 5
  expect records.waiting_names().is_empty()
}

test "a new worker clears away unfinished reads, and keeps their records" {
  records = spool_with_request()
  _ = records.reserve(asked)
  _lock = records.take_over()
  expect io.list_names("spool/partial").is_empty() and records.read_record("AL8.7") == asked
  expect records.take_over() fails io.Error { reason: :busy, .. }
}

test "a report lists the tries, and lasts until the file lands" {
  records = spool_with_request()
  tried = Request { ..asked, failures: [Failure { drive: "d1", step: :read, reason: "torn" }] }
  records.update_record(tried)
  expect records.read_record("AL8.7") == tried

  records.report(tried, "given up")
  expect io.read_text("spool/failed/AL8.7") == "AL8 7 5\nread on d1: torn\ngiven up\n"
  expect records.waiting_names().is_empty()

  records.submit(asked)
  expect io.exists("spool/failed/AL8.7") and records.read_record("AL8.7") == asked
  _ = records.reserve(asked)
  expect records.land(asked)
  expect not io.exists("spool/failed/AL8.7")
}

test "whatever the request and its tries, its report's first line asks for it again" (
  request: Request,
  conclusion: Text,
) {
  records = spool_with_request()
  records.report(request, conclusion)
  (line, _) = io.read_text("spool/failed/{request.name()}").cut('\n')
  expect requests.parse(line, request.asked_at) == Request { ..request, failures: [] }
}

test "a record under another name isn't believed" {
  records = spool_with_request()
  io.copy_file("spool/waiting/AL8.7", "spool/waiting/AL8.8")
  expect records.read_record("AL8.8") fails WrongName {}
}

test "once a request is cancelled, nothing that the worker does with it changes the folder" {
  records = spool_with_request()
  _ = records.reserve(asked)
  expect records.cancel("AL8.7")
  if each(true, false) { records.submit(Request { ..asked, size: 6 }) }
  before = copy Fs.files
  expect records.update_record(asked) fails Cancelled {}
  expect records.report(asked, "given up") fails Cancelled {}
  expect records.confirm_landed(asked) fails Cancelled {}
  expect records.land(asked) fails Cancelled {}
  expect Fs.files == before
}

test "a record that's locked keeps its cancellation waiting, and no other" {
  records = spool_with_request()
  records.submit(Request { ..asked, position: 8 })
  _ = tasks.all(
    () => {
      _lock = records.lock_record(asked)
      _ = tasks.sleep(1s)
      expect records.waiting_names() == ["AL8.7"]
    },
    () => {
      _ = tasks.sleep(1ms)
      expect records.cancel("AL8.8") and records.cancel("AL8.7")
    },
  )
}
