import system { Disks, FakeDisk }
import ../requests { Failure }

with Fs, Disk, Disks, FileInfo, FileControl = FakeDisk.new()

test "a file takes its whole size from the start, but is only seen once it has landed" {
  records = spool_with_request()
  file = records.reserve(asked)
  expect file.size() == 5 and records.occupant(asked) is none
  file.write_at(0, "hello")
  expect records.land(asked)
  expect io.read_text("spool/files/AL8.7") == "hello" and records.usage(expected: 0).bytes == 5
  expect records.waiting_names().is_empty()
}

test "a report lists the tries, and lasts until the file lands" {
  records = spool_with_request()
  tried = Request { ..asked, failures: [Failure { drive: "d1", step: :read, reason: "torn" }] }
  records.update_record(tried)
  expect records.read_record("AL8.7") == tried

  records.report(tried, "given up")
  expect io.read_text("spool/failed/AL8.7") == "AL8 7 5\nread on d1: torn\ngiven up\n"
  expect records.waiting_names().is_empty()

  records.submit(asked)
  expect io.exists("spool/failed/AL8.7") and records.read_record("AL8.7") == asked
  _ = records.reserve(asked)
  expect records.land(asked)
  expect not io.exists("spool/failed/AL8.7")
}

test "whatever the request and its tries, its report's first line asks for it again" (
  request: Request,
  conclusion: Text,
) {
  records = spool_with_request()
  records.report(request, conclusion)
  (line, _) = io.read_text("spool/failed/{request.name()}").cut('\n')
  expect requests.parse(line, request.asked_at) == Request { ..request, failures: [] }
}

test "a record under another name isn't believed" {
  records = spool_with_request()
  io.copy_file("spool/waiting/AL8.7", "spool/waiting/AL8.8")
  expect records.read_record("AL8.8") fails WrongName {}
}
