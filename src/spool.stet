// The folder that physicists and the worker share. A request's files all have its name.
//
//   waiting/    a record of each unread request
//   partial/    the files that are being read
//   files/      the files that have landed
//   failed/     a report on each request that was given up or cancelled
//   cancelled/  a notice of each cancellation, until a worker has acted on it
//   drives/     for each drive that may hold a cartridge, a note of its label
//
// Beside them, drives.json is the roster of the drives. There are four locks:
//
//   lock          The worker holds it for its whole run, which turns a second worker away.
//   drives.lock   The worker holds this too, and nobody else changes a note in drives/ meanwhile.
//                 `drives` and `emptied` try it, to learn whether a worker is running.
//   waiting.lock  The worker and `cancel` take turns with a record, by locking its name's byte.
//   failed/       Cancellations share a lock on the folder itself. One that isn't allowed to take
//                 its record has to have it alone, to put the earlier report back.
//
// Changes to drives.json take turns too, which `io.update` sees to.
part spool/records, spool/cancelling, spool/counting, spool/drive_notes

import fnv
import io
import json
import system
import tasks
import ./drives
import ./requests { FileSize, Label, Request }
import ./roster { Listing, Refusal, Roster }

pub type Spool { top: Path }

// Creates nothing, so that a command that's refused leaves no trace.
pub fn Spool.at(top: Path) -> Spool { Spool { top } }

// Creates the folders that are missing.
pub fn Spool.open(top: Path) -> Spool {
  for folder in ["waiting", "files", "failed"] { io.make_folders("{top}/{folder}") }
  Spool { top }
}

fn Spool.waiting_folder(self) -> Path { "{@top}/waiting" }
fn Spool.partial_folder(self) -> Path { "{@top}/partial" }
fn Spool.report_folder(self) -> Path { "{@top}/failed" }
fn Spool.notice_folder(self) -> Path { "{@top}/cancelled" }
fn Spool.record_path(self, name: Str) -> Path { "{@top}/waiting/{name}" }
fn Spool.partial_path(self, name: Str) -> Path { "{@top}/partial/{name}" }
fn Spool.file_path(self, name: Str) -> Path { "{@top}/files/{name}" }
fn Spool.report_path(self, name: Str) -> Path { "{@top}/failed/{name}" }
fn Spool.notice_path(self, name: Str) -> Path { "{@top}/cancelled/{name}" }
fn Spool.note_path(self, drive: Str) -> Path { "{@top}/drives/{drive}" }
fn Spool.roster_path(self) -> Path { "{@top}/drives.json" }
fn Spool.records_lock_path(self) -> Path { "{@top}/waiting.lock" }
fn Spool.drives_lock_path(self) -> Path { "{@top}/drives.lock" }

// Makes this process the spool's only worker until the lock is dropped, and clears away the reads
// that an earlier worker didn't finish.
pub fn Spool.take_over(self) -> io.Lock {
  claim before io.remove_tree(path, _) { path == @partial_folder() and io.lock returned _ }

  lock = io.lock("{@top}/lock", 0s)
  io.remove_tree(@partial_folder())
  io.make_folders(@partial_folder())
  io.make_folders("{@top}/drives")
  io.make_folders(@notice_folder())
  _ = io.open_to_write(@records_lock_path(), durable: false)  // So that it's the worker's own.
  lock
}

// Leaves out the temporary files of saves.
fn names_in(folder: Path) -> List<Text> {
  var names = io.list_names(folder)
  names.retain(name => not name.starts_with(".") and not name.ends_with("~"))
  names
}
