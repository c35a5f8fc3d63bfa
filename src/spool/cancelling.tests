import system { Disks, FakeDisk }
import tasks

with Fs, Disk, Disks, FileInfo, FileControl = FakeDisk.new()

test "once a request is cancelled, nothing that the worker does with it changes the folder" {
  records = spool_with_request()
  _ = records.reserve(asked)
  expect records.cancel("AL8.7")
  if each(true, false) { records.submit(Request { ..asked, size: 6 }) }
  before = copy Fs.files
  expect records.update_record(asked) fails Cancelled {}
  expect records.report(asked, "given up") fails Cancelled {}
  expect records.confirm_landed(asked) fails Cancelled {}
  expect records.land(asked) fails Cancelled {}
  expect Fs.files == before
}

test "a record that's locked keeps its cancellation waiting, and no other" {
  records = spool_with_request()
  records.submit(Request { ..asked, position: 8 })
  _ = tasks.all(
    () => {
      _lock = records.lock_record(asked)
      _ = tasks.sleep(1s)
      expect records.waiting_names() == ["AL8.7"]
    },
    () => {
      _ = tasks.sleep(1ms)
      expect records.cancel("AL8.8") and records.cancel("AL8.7")
    },
  )
}
