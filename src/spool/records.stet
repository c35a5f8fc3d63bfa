// A request's life: it's put on record, its file is read, and it ends by landing or with a report.
//
// A record is removed last, so a crash at any point leaves the request on record or finished. A
// report that has a record beside it is about an earlier request, or an end that was cut short.
part of spool

// The same position is already being recalled, and the two requests disagree about the file.
pub data OtherSize { size: FileSize }

// The file already has a record, which the worker would skip.
pub data UnreadableRecord {}

// Puts the request on record. If that file has already been asked for, the earlier request stands,
// and keeps its place in line.
pub fn Spool.submit(self, request: Request) {
  path = @record_path(request.name())
  loop {
    io.save_new(path, json.encode(request)) catch io.Error { reason: :exists, .. } {
      earlier = @read_record(request.name()) catch e {
        // If the earlier request has just been finished, this one starts afresh.
        if e is io.Error { reason: :missing, .. } and io.stat_no_follow(path)?.kind != :link {
          continue
        }

        fail UnreadableRecord {}
      }

      if earlier.size != request.size { fail OtherSize { size: earlier.size } }

      // Whoever saved it may have been killed before its name was durable.
      io.sync_parent(path)
    }

    return
  }
}

pub fn Spool.waiting_names(self) -> List<Text> { names_in(@waiting_folder()) }

pub fn Spool.has_record(self, name: Str) -> Bool {
  io.stat_no_follow(@record_path(name)) is not none
}

pub fn Spool.has_record_on(self, cartridge: Label) -> Bool {
  prefix = "{cartridge}."
  @waiting_names().any(name => name.starts_with(prefix))
}

pub data WrongName {}

WrongName is Shown {
  fn text(self) -> LogLine { "it's the record of another file" }
}

pub fn Spool.read_record(self, name: Str) -> Request {
  request = json.decode_saved<Request>(io.read(@record_path(name)))
  if request.name() != name { fail WrongName {} }
  request
}

pub fn Spool.update_record(self, request: Request) {
  claim before io.save(_, _, _) { Spool.lock_record(request: request) returned _ }

  _lock = @lock_record(request)
  io.save(@record_path(request.name()), json.encode(request))
}

// Whatever is already where the request's file would land. A link isn't followed, since it may lead
// anywhere, even where the worker isn't allowed to look.
pub fn Spool.occupant(self, request: Request) -> io.Stat? {
  claim if succeeds {
    io.stat_no_follow(path: @file_path(request.name())) returned result
  }

  io.stat_no_follow(@file_path(request.name()))
}

// Creates the file to read into, and has the disk set aside all of its space, so that other
// programs can't take it. On a file system that can't do that, there's only the scheduler's count.
pub fn Spool.reserve(self, request: Request) -> io.File {
  claim if succeeds and request.size > 0 {
    Disk.reserve(at: 0, count: request.size) returned :done | :failed(:unsupported)
  }

  file = io.create_new(@partial_path(request.name()), none)
  if request.size > 0 {
    match Disk.reserve(file.handle, 0, request.size) {
      :done | :failed(:unsupported) => {}
      :failed(reason) => fail file.error(reason)
    }
  }

  file
}

pub fn Spool.discard_partial(self, request: Request) {
  claim before io.remove(path, _) { path == @partial_path(request.name()) }

  io.remove(@partial_path(request.name()), durable: false)
}

spec fn Spool.belongs_to(self, path: Path, request: Request) -> Bool {
  path == @record_path(request.name()) or path == @report_path(request.name())
}

// Moves a file that has been read in full to where its owner will find it. If something else has
// taken that name, it returns false, and the request stays on record.
pub fn Spool.land(self, request: Request) -> Bool {
  claim before io.rename_new(_, _, _) { Spool.lock_record(request: request) returned _ }
  claim before io.remove(path, _) { @belongs_to(path, request) }
  claim before io.remove(_, _) {
    io.rename_new(from: @partial_path(request.name()), to: @file_path(request.name())) returned _
  }

  _lock = @lock_record(request)
  io.rename_new(
    @partial_path(request.name()),
    @file_path(request.name()),
  ) catch io.Error { reason: :exists, .. } {
    return false
  }

  @close_record(request)
  true
}

// Finishes a request whose file was there already.
pub fn Spool.confirm_landed(self, request: Request) {
  claim before io.remove(_, _) { Spool.lock_record(request: request) returned _ }
  claim before io.remove(path, _) { @belongs_to(path, request) and io.sync returned _ }

  _lock = @lock_record(request)
  io.sync("{@top}/files")  // The worker that put it there may have been killed before it synced.
  @close_record(request)
}

fn Spool.close_record(self, request: Request) {
  earlier_report = @report_path(request.name())
  if io.exists(earlier_report) { io.remove(earlier_report) }
  io.remove(@record_path(request.name()))
}

// Gives up on the request. The report has its line, a line for each try, and then the conclusion.
pub fn Spool.report(self, request: Request, conclusion: Str) {
  claim before Spool.save_report(_, _, _) { Spool.lock_record(request: request) returned _ }
  claim before io.remove(_, _) { Spool.save_report(name: request.name()) returned _ }
  claim before io.remove(path, _) { path == @record_path(request.name()) }

  var text = "{request.line()}\n"
  for failure in request.failures {
    text.add("{failure.step.name} on {failure.drive}: {failure.reason}\n")
  }

  _lock = @lock_record(request)
  @save_report(request.name(), "{text}{conclusion}\n")
  io.remove(@record_path(request.name()))
}

fn Spool.save_report(self, name: Str, text: [u8]) {
  claim before io.rename(_, to, _) { to == @report_path(name) }
  claim if succeeds {
    io.save(path: @report_path(name), data: text, durable: true) returned _
      or any io.save(draft, data, _) returned _ {
        data == text and io.rename(from: draft, durable: true) returned _
      }
  }

  io.save(@report_path(name), text) catch io.Error { reason: :denied, .. } {
    // The earlier report may be another user's, and a rename takes no right to that.
    draft: Path = "{@top}/failed/.{name}.{Random.below(1 << 62)}"
    io.save(draft, text, durable: false)
    io.rename(draft, @report_path(name))
  }
}
