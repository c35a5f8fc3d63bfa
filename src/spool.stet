// The folder that physicists and the worker share. A request's files all have its name.
//
//   waiting/    a record of each unread request
//   partial/    the files that are being read
//   files/      the files that have landed
//   failed/     a report on each request that was given up or cancelled
//   cancelled/  a notice of each cancellation, until a worker has acted on it
//   drives/     for each drive that may hold a cartridge, a note of its label
//
// Beside them, drives.json is the roster of the drives. A running worker holds drives.lock, and
// nobody else changes a note in drives/ meanwhile.
//
// The worker and `cancel` take turns with a record, by locking one byte of waiting.lock. While a
// notice has a record's name, that record is a newer request's, and the worker leaves it alone.
//
// A record is removed last, so a crash at any point leaves the request on record or finished. A
// report that has a record beside it is about an earlier request, or an end that was cut short.
part spool/counting, spool/drive_notes

import fnv
import io
import json
import system
import tasks
import ./drives
import ./requests { FileSize, Label, Request }
import ./roster { Listing, Refusal, Roster }

pub type Spool { top: Path }

// The same position is already being recalled, and the two requests disagree about the file.
pub data OtherSize { size: FileSize }

// The file already has a record, which the worker would skip.
pub data UnreadableRecord {}

// The request has been cancelled, so nothing was done.
pub data Cancelled {}

// Creates nothing, so that a command that's refused leaves no trace.
pub fn Spool.at(top: Path) -> Spool { Spool { top } }

// Creates the folders that are missing.
pub fn Spool.open(top: Path) -> Spool {
  for folder in ["waiting", "files", "failed"] { io.make_folders("{top}/{folder}") }
  Spool { top }
}

fn Spool.waiting_folder(self) -> Path { "{@top}/waiting" }
fn Spool.partial_folder(self) -> Path { "{@top}/partial" }
fn Spool.report_folder(self) -> Path { "{@top}/failed" }
fn Spool.notice_folder(self) -> Path { "{@top}/cancelled" }
fn Spool.record_path(self, name: Str) -> Path { "{@top}/waiting/{name}" }
fn Spool.partial_path(self, name: Str) -> Path { "{@top}/partial/{name}" }
fn Spool.file_path(self, name: Str) -> Path { "{@top}/files/{name}" }
fn Spool.report_path(self, name: Str) -> Path { "{@top}/failed/{name}" }
fn Spool.notice_path(self, name: Str) -> Path { "{@top}/cancelled/{name}" }
fn Spool.note_path(self, drive: Str) -> Path { "{@top}/drives/{drive}" }
fn Spool.roster_path(self) -> Path { "{@top}/drives.json" }
fn Spool.records_lock_path(self) -> Path { "{@top}/waiting.lock" }
fn Spool.drives_lock_path(self) -> Path { "{@top}/drives.lock" }

spec fn Spool.belongs_to(self, path: Path, request: Request) -> Bool {
  path == @record_path(request.name()) or path == @report_path(request.name())
}

// Puts the request on record. If that file has already been asked for, the earlier request stands,
// and keeps its place in line.
pub fn Spool.submit(self, request: Request) {
  path = @record_path(request.name())
  loop {
    io.save_new(path, json.encode(request)) catch io.Error { reason: :exists, .. } {
      earlier = @read_record(request.name()) catch e {
        // If the earlier request has just been finished, this one starts afresh.
        if e is io.Error { reason: :missing, .. } and io.stat_no_follow(path)?.kind != :link {
          continue
        }

        fail UnreadableRecord {}
      }

      if earlier.size != request.size { fail OtherSize { size: earlier.size } }

      // Whoever saved it may have been killed before its name was durable.
      io.sync_parent(path)
    }

    return
  }
}

const cancelled_report = "it was cancelled\n"

// Takes the request off the record, whatever state that's in. Returns false if there's none.
pub fn Spool.cancel(self, name: Str) -> Bool {
  // It touches no other request, and no file that has landed.
  claim before io.rename(from, to, _) {
    (from == @record_path(name) and to == @notice_path(name))
      or (io.save(path: from) returned _ and to == @report_path(name))
  }

  claim before io.remove_tree(path, _) { path == @record_path(name) }
  claim before io.remove(path, _) { path == @report_path(name) }
  claim before io.save_new(path, _, _) { path == @notice_path(name) }

  // Someone else may have asked for the file too, so the record goes only once a report says why.
  claim before io.rename(_, to, _) {
    to == @report_path(name) or Spool.save_report(name: name, text: cancelled_report) returned _
  }

  claim before io.remove_tree(_, _) {
    Spool.save_report(name: name, text: cancelled_report) returned _
  }

  claim if succeeds { Spool.put_back_report never called }
  claim if succeeds and result { Spool.replace_with_notice(name: name) returned true }
  claim if succeeds { last io.sync(path) returned _ and path == @waiting_folder() }

  was_waiting = @has_record(name) and @report_and_withdraw(name)

  // Even if it was gone, whoever cancelled it may have been killed before that was durable.
  io.sync(@notice_folder())
  io.sync(@waiting_folder())
  was_waiting
}

fn Spool.report_and_withdraw(self, name: Str) -> Bool {
  claim before Spool.save_report(_, reported, _) {
    reported == name and lock_name(name: name) returned _
  }

  claim before Spool.replace_with_notice(_, _, _) {
    last Spool.save_report(_, _, text) returned _ and text == cancelled_report.bytes
  }

  io.make_folders(@notice_folder())
  io.make_folders(@report_folder())

  // Cancellations needn't keep each other out, and a shared lock only takes the right to read.
  lock = io.open(@records_lock_path()) catch io.Error { reason: :missing, .. } {
    io.open_to_write(@records_lock_path(), durable: false)
  }

  lock_name(lock, name, :shared)
  under_way = io.lock("{@report_folder()}/", shared: true)

  // The worker may have ended the request while it had the lock.
  record = io.stat_no_follow(@record_path(name)) else return false
  earlier: List<u8>? = io.read(@report_path(name)) catch _ { none }
  @save_report(name, cancelled_report)
  @replace_with_notice(name, record) catch e {
    _ = take under_way
    if e.reason is :denied {
      @put_back_report(name, earlier) catch _ {}  // The denial is what the user needs to hear.
    }

    fail e
  }
}

// The record itself becomes the notice, so that a kill can't leave one change without the other.
fn Spool.replace_with_notice(self, name: Str, stat: io.Stat) -> Bool {
  claim if succeeds and result { io.rename returned _ or io.remove_tree returned _ }

  record = @record_path(name)
  if stat.kind is :folder {
    // The worker might not be able to remove what's in it.
    io.remove_tree(record, durable: false)
    io.save_new(@notice_path(name), "") catch io.Error { reason: :exists, .. } {}
  } else {
    io.rename(record, @notice_path(name), durable: false) catch io.Error { reason: :missing, .. } {
      return false
    }
  }

  true
}

// Undoes the report of a cancellation that wasn't allowed, unless someone else's may rely on it.
fn Spool.put_back_report(self, name: Str, earlier: [u8]?) {
  claim before io.remove(_, _) {
    io.lock returned _ and Spool.has_record(name: name) returned true
  }

  _alone = io.lock("{@report_folder()}/", 1s)
  if not @has_record(name) { return }
  io.sync(@waiting_folder())  // The record may be a new one.
  if earlier is some(text) { @save_report(name, text) } else { io.remove(@report_path(name)) }
}

fn Spool.save_report(self, name: Str, text: [u8]) {
  claim before io.rename(_, to, _) { to == @report_path(name) }
  claim if succeeds {
    io.save(path: @report_path(name), data: text, durable: true) returned _
      or any io.save(draft, data, _) returned _ {
        data == text and io.rename(from: draft, durable: true) returned _
      }
  }

  io.save(@report_path(name), text) catch io.Error { reason: :denied, .. } {
    // The earlier report may be another user's, and a rename takes no right to that.
    draft: Path = "{@top}/failed/.{name}.{Random.below(1 << 62)}"
    io.save(draft, text, durable: false)
    io.rename(draft, @report_path(name))
  }
}

// Each name has its own byte, so that a `cancel` that's suspended holds up no other request.
fn lock_name(file: io.File, name: Str, mode: system.Lock) {
  claim if succeeds {
    Disk.lock(at: fnv.hash_32(name), count: 1, mode: mode) returned :done
  }

  loop {
    match Disk.lock(file.handle, fnv.hash_32(name), 1, mode) {
      :done => return
      :failed(:busy) => if tasks.sleep(1ms) is not :woke { fail file.error(:canceled) }
      :failed(reason) => fail file.error(reason)
    }
  }
}

// Fails if the request has been cancelled. Otherwise it can't be, until the file is dropped.
fn Spool.lock_record(self, request: Request) -> io.File {
  claim before io.stat_no_follow(_) { lock_name(name: request.name(), mode: :exclusive) returned _ }
  claim if succeeds {
    io.stat_no_follow(path: @notice_path(request.name())) returned none
  }

  lock = io.open_to_write(@records_lock_path(), durable: false)
  lock_name(lock, request.name(), :exclusive)
  if io.stat_no_follow(@notice_path(request.name())) is not none { fail Cancelled {} }
  lock
}

// Makes this process the spool's only worker until the lock is dropped, and clears away the reads
// that an earlier worker didn't finish.
pub fn Spool.take_over(self) -> io.Lock {
  claim before io.remove_tree(path, _) { path == @partial_folder() and io.lock returned _ }

  lock = io.lock("{@top}/lock", 0s)
  io.remove_tree(@partial_folder())
  io.make_folders(@partial_folder())
  io.make_folders("{@top}/drives")
  io.make_folders(@notice_folder())
  _ = io.open_to_write(@records_lock_path(), durable: false)  // So that it's the worker's own.
  lock
}

// Leaves out the temporary files of saves.
fn names_in(folder: Path) -> List<Text> {
  var names = io.list_names(folder)
  names.retain(name => not name.starts_with(".") and not name.ends_with("~"))
  names
}

pub fn Spool.waiting_names(self) -> List<Text> { names_in(@waiting_folder()) }

pub fn Spool.has_record(self, name: Str) -> Bool {
  io.stat_no_follow(@record_path(name)) is not none
}

pub fn Spool.has_record_on(self, cartridge: Label) -> Bool {
  prefix = "{cartridge}."
  @waiting_names().any(name => name.starts_with(prefix))
}

pub fn Spool.cancelled_names(self) -> List<Text> {
  names_in(@notice_folder()) catch io.Error { reason: :missing, .. } { [] }
}

// Call it only once the request has been forgotten.
pub fn Spool.clear_notice(self, name: Str) {
  claim before io.remove(path, _) { path == @notice_path(name) }

  io.remove(@notice_path(name), durable: false)
}

pub data WrongName {}

WrongName is Shown {
  fn text(self) -> LogLine { "it's the record of another file" }
}

pub fn Spool.read_record(self, name: Str) -> Request {
  request = json.decode_saved<Request>(io.read(@record_path(name)))
  if request.name() != name { fail WrongName {} }
  request
}

pub fn Spool.update_record(self, request: Request) {
  claim before io.save(_, _, _) { Spool.lock_record(request: request) returned _ }

  _lock = @lock_record(request)
  io.save(@record_path(request.name()), json.encode(request))
}

// Whatever is already where the request's file would land. A link isn't followed, since it may lead
// anywhere, even where the worker isn't allowed to look.
pub fn Spool.occupant(self, request: Request) -> io.Stat? {
  claim if succeeds {
    io.stat_no_follow(path: @file_path(request.name())) returned result
  }

  io.stat_no_follow(@file_path(request.name()))
}

// Creates the file to read into, and has the disk set aside all of its space, so that other
// programs can't take it. On a file system that can't do that, there's only the scheduler's count.
pub fn Spool.reserve(self, request: Request) -> io.File {
  claim if succeeds and request.size > 0 {
    Disk.reserve(at: 0, count: request.size) returned :done | :failed(:unsupported)
  }

  file = io.create_new(@partial_path(request.name()), none)
  if request.size > 0 {
    match Disk.reserve(file.handle, 0, request.size) {
      :done | :failed(:unsupported) => {}
      :failed(reason) => fail file.error(reason)
    }
  }

  file
}

pub fn Spool.discard_partial(self, request: Request) {
  claim before io.remove(path, _) { path == @partial_path(request.name()) }

  io.remove(@partial_path(request.name()), durable: false)
}

// Moves a file that has been read in full to where its owner will find it. If something else has
// taken that name, it returns false, and the request stays on record.
pub fn Spool.land(self, request: Request) -> Bool {
  claim before io.rename_new(_, _, _) { Spool.lock_record(request: request) returned _ }
  claim before io.remove(path, _) { @belongs_to(path, request) }
  claim before io.remove(_, _) {
    io.rename_new(from: @partial_path(request.name()), to: @file_path(request.name())) returned _
  }

  _lock = @lock_record(request)
  io.rename_new(
    @partial_path(request.name()),
    @file_path(request.name()),
  ) catch io.Error { reason: :exists, .. } {
    return false
  }

  @close_record(request)
  true
}

// Finishes a request whose file was there already.
pub fn Spool.confirm_landed(self, request: Request) {
  claim before io.remove(_, _) { Spool.lock_record(request: request) returned _ }
  claim before io.remove(path, _) { @belongs_to(path, request) and io.sync returned _ }

  _lock = @lock_record(request)
  io.sync("{@top}/files")  // The worker that put it there may have been killed before it synced.
  @close_record(request)
}

fn Spool.close_record(self, request: Request) {
  earlier_report = @report_path(request.name())
  if io.exists(earlier_report) { io.remove(earlier_report) }
  io.remove(@record_path(request.name()))
}

// Gives up on the request. The report has its line, a line for each try, and then the conclusion.
pub fn Spool.report(self, request: Request, conclusion: Str) {
  claim before Spool.save_report(_, _, _) { Spool.lock_record(request: request) returned _ }
  claim before io.remove(_, _) { Spool.save_report(name: request.name()) returned _ }
  claim before io.remove(path, _) { path == @record_path(request.name()) }

  var text = "{request.line()}\n"
  for failure in request.failures {
    text.add("{failure.step.name} on {failure.drive}: {failure.reason}\n")
  }

  _lock = @lock_record(request)
  @save_report(request.name(), "{text}{conclusion}\n")
  io.remove(@record_path(request.name()))
}
