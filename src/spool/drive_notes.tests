import system { Disks, FakeDisk }

with Fs, Disk, Disks, FileInfo, FileControl = FakeDisk.new()

test "a drive's cartridge is known until it's forgotten, and a damaged note names none" {
  records = spool_with_request()
  records.note_tape("d1", "AL8")
  expect records.tape_left_in("d1") == "AL8" and records.tape_left_in("d2") is none
  records.forget_tape("d1")
  expect records.tape_left_in("d1") is none
  io.save("spool/drives/d1", each("", "not a label"))
  expect records.tape_left_in("d1") is none
}
