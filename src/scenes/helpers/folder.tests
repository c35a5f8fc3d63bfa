// What a scene looks for in the spool. Its folder is always called spool.
import json
import server/scenarios { read_file }
import ../../requests { Request }

// Each file has ten bytes, which say where it came from.
pub fn contents_of(name: Str) -> Text { name.pad_end(10, '-') }

pub fn is_waiting(name: Str) -> Bool { read_file("spool/waiting/{name}") is not none }
pub fn has_landed(name: Str) -> Bool { read_file("spool/files/{name}") == contents_of(name) }
pub fn report_on(name: Str) -> Text? { read_file("spool/failed/{name}") }

pub const cancelled_report = "it was cancelled\n"

pub fn record_of(name: Str) -> Request? {
  json.decode_saved<Request>(try read_file("spool/waiting/{name}")) catch _ { panic("it's whole") }
}
