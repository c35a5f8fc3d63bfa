// What a scene looks for in the spool. Its folder is always called spool.
import json
import server/scenarios { read_file, write_file }
import ../../requests { Failure, Label, Position, Request, Step }

// Each file has ten bytes, which say where it came from.
pub fn contents_of(name: Str) -> Text { name.pad_end(10, '-') }

pub fn is_waiting(name: Str) -> Bool { read_file("spool/waiting/{name}") is not none }
pub fn has_landed(name: Str) -> Bool { read_file("spool/files/{name}") == contents_of(name) }
pub fn report_on(name: Str) -> Text? { read_file("spool/failed/{name}") }

pub const cancelled_report = "it was cancelled\n"

pub fn record_of(name: Str) -> Request? {
  json.decode_saved<Request>(try read_file("spool/waiting/{name}")) catch _ { panic("it's whole") }
}

pub type DriveName = d1 | d2

// A request for a file of ten bytes, which an earlier run may have failed at.
pub fn request_for(cartridge: Label, position: Position, failure: (DriveName, Step)?) -> Request {
  failures: List<Failure> = if failure is some((drive, step)) {
    [Failure { drive: drive.name, step, reason: "clunk" }]
  } else {
    []
  }

  Request { cartridge, position, size: 10, asked_at: Clock.now(), failures }
}

pub fn leave_on_record(request: Request) {
  write_file("spool/waiting/{request.name()}", json.encode(request))
}
