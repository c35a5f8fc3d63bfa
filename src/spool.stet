// The folder that physicists and the worker share. Each unread request has a record in waiting/,
// under the request's name.
import io
import json
import ./requests { FileSize, Request }

pub type Spool { top: Path }

// The same position is already being recalled, and the two requests disagree about the file.
pub data OtherSize { size: FileSize }

// Creates the folders that are missing.
pub fn Spool.open(top: Path) -> Spool {
  io.make_folders("{top}/waiting")
  Spool { top }
}

fn Spool.record_path(self, name: Str) -> Path { "{@top}/waiting/{name}" }

// Puts the request on record. If that file has already been asked for, the earlier request stands,
// and keeps its place in line.
pub fn Spool.submit(self, request: Request) {
  path = @record_path(request.name())
  loop {
    io.save_new(path, json.encode(request)) catch io.Error { reason: :exists, .. } {
      // If the earlier request has just been finished, this one starts afresh.
      saved = io.read(path) catch io.Error { reason: :missing, .. } { continue }
      earlier = json.decode_saved<Request>(saved)
      if earlier.size != request.size { fail OtherSize { size: earlier.size } }

      // Whoever saved it may have been killed before its name was durable.
      io.sync_parent(path)
    }

    return
  }
}
