import system { Disks, FakeDisk }

with Fs, Disk, Disks, FileInfo, FileControl = FakeDisk.new()

// The parts' tests use these two as well.
const asked = Request { cartridge: "AL8", position: 7, size: 5, asked_at: Moment.epoch() }

fn spool_with_request() -> Spool {
  records = Spool.open("spool")
  _ = records.take_over()
  records.submit(asked)
  records
}

test "a new worker clears away unfinished reads, and keeps their records" {
  records = spool_with_request()
  _ = records.reserve(asked)
  _lock = records.take_over()
  expect io.list_names("spool/partial").is_empty() and records.read_record("AL8.7") == asked
  expect records.take_over() fails io.Error { reason: :busy, .. }
}
