// Takes requests back, and keeps the worker from undoing that.
//
// A cancelled record becomes a notice, which stays until a worker has forgotten the request. While
// a notice has a record's name, that record is a newer request's, and the worker leaves it alone.
part of spool

// The request has been cancelled, so nothing was done.
pub data Cancelled {}

const cancelled_report = "it was cancelled\n"

// Takes the request off the record, whatever state that's in. Returns false if there's none.
pub fn Spool.cancel(self, name: Str) -> Bool {
  // It touches no other request, and no file that has landed.
  claim before io.rename(from, to, _) {
    (from == @record_path(name) and to == @notice_path(name))
      or (io.save(path: from) returned _ and to == @report_path(name))
  }

  claim before io.remove_tree(path, _) { path == @record_path(name) }
  claim before io.remove(path, _) { path == @report_path(name) }
  claim before io.save_new(path, _, _) { path == @notice_path(name) }

  // Someone else may have asked for the file too, so the record goes only once a report says why.
  claim before io.rename(_, to, _) {
    to == @report_path(name) or Spool.save_report(name: name, text: cancelled_report) returned _
  }

  claim before io.remove_tree(_, _) {
    Spool.save_report(name: name, text: cancelled_report) returned _
  }

  claim if succeeds { Spool.put_back_report never called }
  claim if succeeds and result { Spool.replace_with_notice(name: name) returned true }
  claim if succeeds { last io.sync(path) returned _ and path == @waiting_folder() }

  was_waiting = @has_record(name) and @report_and_withdraw(name)

  // Even if it was gone, whoever cancelled it may have been killed before that was durable.
  io.sync(@notice_folder())
  io.sync(@waiting_folder())
  was_waiting
}

fn Spool.report_and_withdraw(self, name: Str) -> Bool {
  claim before Spool.save_report(_, reported, _) {
    reported == name and lock_name(name: name) returned _
  }

  claim before Spool.replace_with_notice(_, _, _) {
    last Spool.save_report(_, _, text) returned _ and text == cancelled_report.bytes
  }

  io.make_folders(@notice_folder())
  io.make_folders(@report_folder())

  // Cancellations needn't keep each other out, and a shared lock only takes the right to read.
  lock = io.open(@records_lock_path()) catch io.Error { reason: :missing, .. } {
    io.open_to_write(@records_lock_path(), durable: false)
  }

  lock_name(lock, name, :shared)

  // Another cancellation of this name may take the record, on the strength of the same report. So
  // each one shares the lock on failed/, and nobody puts an earlier report back meanwhile.
  under_way = io.lock("{@report_folder()}/", shared: true)

  // The worker may have ended the request while it had the lock.
  record = io.stat_no_follow(@record_path(name)) else return false
  earlier: List<u8>? = io.read(@report_path(name)) catch _ { none }
  @save_report(name, cancelled_report)
  @replace_with_notice(name, record) catch e {
    _ = take under_way  // Otherwise `put_back_report` would wait for this very cancellation.
    if e.reason is :denied {
      @put_back_report(name, earlier) catch _ {}  // The denial is what the user needs to hear.
    }

    fail e
  }
}

// The record itself becomes the notice, so that a kill can't leave one change without the other.
fn Spool.replace_with_notice(self, name: Str, stat: io.Stat) -> Bool {
  claim if succeeds and result { io.rename returned _ or io.remove_tree returned _ }

  record = @record_path(name)
  if stat.kind is :folder {
    // The worker might not be able to remove what's in it.
    io.remove_tree(record, durable: false)
    io.save_new(@notice_path(name), "") catch io.Error { reason: :exists, .. } {}
  } else {
    io.rename(record, @notice_path(name), durable: false) catch io.Error { reason: :missing, .. } {
      return false
    }
  }

  true
}

// Undoes the report of a cancellation that wasn't allowed, unless someone else's may rely on it.
fn Spool.put_back_report(self, name: Str, earlier: [u8]?) {
  claim before io.remove(_, _) {
    io.lock returned _ and Spool.has_record(name: name) returned true
  }

  // This fails if other cancellations are still under way after a second.
  _alone = io.lock("{@report_folder()}/", 1s)
  if not @has_record(name) { return }
  io.sync(@waiting_folder())  // The record may be a new one.
  if earlier is some(text) { @save_report(name, text) } else { io.remove(@report_path(name)) }
}

// Each name has its own byte, so that a `cancel` that's suspended holds up no other request.
fn lock_name(file: io.File, name: Str, mode: system.Lock) {
  claim if succeeds {
    Disk.lock(at: fnv.hash_32(name), count: 1, mode: mode) returned :done
  }

  loop {
    match Disk.lock(file.handle, fnv.hash_32(name), 1, mode) {
      :done => return
      :failed(:busy) => if tasks.sleep(1ms) is not :woke { fail file.error(:canceled) }
      :failed(reason) => fail file.error(reason)
    }
  }
}

// Fails if the request has been cancelled. Otherwise it can't be, until the file is dropped.
fn Spool.lock_record(self, request: Request) -> io.File {
  claim before io.stat_no_follow(_) { lock_name(name: request.name(), mode: :exclusive) returned _ }
  claim if succeeds {
    io.stat_no_follow(path: @notice_path(request.name())) returned none
  }

  lock = io.open_to_write(@records_lock_path(), durable: false)
  lock_name(lock, request.name(), :exclusive)
  if io.stat_no_follow(@notice_path(request.name())) is not none { fail Cancelled {} }
  lock
}

pub fn Spool.cancelled_names(self) -> List<Text> {
  names_in(@notice_folder()) catch io.Error { reason: :missing, .. } { [] }
}

// Call it only once the request has been forgotten.
pub fn Spool.clear_notice(self, name: Str) {
  claim before io.remove(path, _) { path == @notice_path(name) }

  io.remove(@notice_path(name), durable: false)
}
