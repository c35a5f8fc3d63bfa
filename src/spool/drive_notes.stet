// What's on record about the drives: their notes in drives/, and the roster in drives.json.
part of spool

// Lets a later run know where the cartridge is, in case the drive then won't unload.
pub fn Spool.note_tape(self, drive: Str, cartridge: Label) {
  claim if succeeds { io.save(path: @note_path(drive)) returned _ }

  io.save(@note_path(drive), cartridge)
}

pub fn Spool.forget_tape(self, drive: Str) {
  claim before io.remove(path, _) { path == @note_path(drive) }

  io.remove(@note_path(drive))
}

// A note that's damaged is as good as none, since every drive is unloaded at the start anyway.
pub fn Spool.tape_left_in(self, drive: Str) -> Label? {
  note = io.read(@note_path(drive)) catch io.Error { reason: :missing, .. } { return none }
  Label.of(try note.utf8())
}

// The cartridge of each drive that has one on record, in order of the drives' names.
pub fn Spool.tapes_left(self) -> Map<Text, Label> {
  var tapes = Map<Text, Label>()
  names = names_in("{@top}/drives") catch io.Error { reason: :missing, .. } { return tapes }
  for name in names {
    if drives.is_name(name) and @tape_left_in(name) is some(cartridge) { tapes[name] = cartridge }
  }

  tapes
}

// It's never taken for an empty roster, which would put every drive up.
pub data DamagedRoster {}

pub DamagedRoster is Shown {
  fn text(self) -> LogLine { "drives.json is damaged" }
}

fn decode_roster(saved: [u8]) -> Roster {
  json.decode_saved<Roster>(saved) catch _ { fail DamagedRoster {} }
}

pub fn Spool.roster(self) -> Roster {
  saved = io.read(@roster_path()) catch io.Error { reason: :missing, .. } { return Roster {} }
  decode_roster(saved)
}

// The worker and the commands take turns, so that nobody's change is lost.
fn Spool.change_roster<E>(self, change: pure fn(edit Roster) fails E) -> ignorable Roster {
  id = Random.below(1 << 53)
  var changed = Roster {}
  io.update(@roster_path(), contents => {
    changed = if contents is some(saved) { decode_roster(saved) } else { Roster { id } }
    change(edit changed)
    json.encode(changed).into_bytes()
  })

  // If it was like that already, whoever saved it may have been killed before its name was durable.
  io.sync_parent(@roster_path())
  changed
}

pub fn Spool.note_start(self, names: [Text]) -> Roster {
  @change_roster((edit changed) => { changed.started = names })
}

pub fn Spool.note_down(self, drive: Text) -> ignorable Roster {
  @change_roster((edit changed) => { changed.down.add(drive) })
}

pub fn Spool.note_up(self, drive: Text) { @change_roster((edit changed) => changed.put_up(drive)) }

// Tells the commands that a worker is running, until the file is dropped. They can't try the lock
// of `take_over` for that, since a worker that started just then would be turned away.
pub fn Spool.take_over_drives(self) -> io.File {
  file = io.open_to_write(@drives_lock_path(), durable: false)
  file.lock()
  file
}

// Tells `action` whether a worker is running. If not, one that starts has to wait for it.
fn Spool.with_drives<T, E>(self, action: fn(Bool) -> T fails E) -> T {
  file = io.open(@drives_lock_path()) catch io.Error { reason: :missing, .. } {
    return action(false)
  }

  file.lock(0s, shared: true) catch io.Error { reason: :busy, .. } { return action(true) }
  action(false)
}

pub fn Spool.list_drives(self) -> List<Listing> {
  @with_drives(has_worker => @listings(has_worker))
}

fn Spool.listings(self, has_worker: Bool) -> List<Listing> {
  latest = @roster()
  var tapes = @tapes_left()

  // The worker stopped before it could forget these, and the next one does that first.
  if not has_worker { tapes.retain((drive, _) => not latest.emptied.has(drive)) }
  latest.listings(tapes)
}

// A running worker forgets the cartridge itself, since only it knows when the drive has no job.
pub fn Spool.note_emptied(self, drive: Text) {
  @with_drives(has_worker => {
    listing =
      @listings(has_worker).first_where(each => each.drive == drive) else fail Refusal.not_listed
    if listing.status is :up { fail Refusal.is_up }
    if has_worker {
      _ = @change_roster((edit changed) => changed.note_emptied(drive))
    } else {
      @forget_tape(drive)
    }
  })
}

pub fn Spool.finish_emptying(self, drive: Text) {
  @forget_tape(drive)
  @change_roster((edit changed) => { changed.emptied.swap_remove(drive) })
}
