// What's on record about the drives themselves. The operator's commands and the worker share it.
import json { Json }
import ./requests { Failure, Label, Request, Stint }

pub data Roster {
  id: Int = 0,  // Tells it from one that was removed, whose counts of `up` began at 0 too.
  started: List<Text> = [],  // The latest start's drives.
  down: Set<Text> = Set(),  // A drive stays here through starts that leave it out.

  // This lets the worker see that a drive has been down, even if that was between two looks.
  times_put_up: Map<Text, Int> = Map(),

  // The drives that were emptied by hand while a worker ran, until a worker has acted on that.
  emptied: Set<Text> = Set(),
}

pub Roster is Json { is_saved = true }

pub type Status = up | down | absent

pub table Refusal | message: LogLine {
  not_started     | "the latest start had no such drive"
  not_listed      | "no such drive is listed"
  is_up           | "that drive is up"
}

pub Refusal is Shown {
  fn text(self) -> LogLine { @message }
}

pub data Listing { drive: Text, status: Status, cartridge: Label? }

fn Roster.status_of(self, drive: Text) -> Status {
  if not @started.has(drive) { :absent } else if @down.has(drive) { :down } else { :up }
}

pub fn Roster.put_up(edit self, drive: Text) {
  if @down.swap_remove(drive) { @times_put_up.increment(drive) }
}

pub fn Roster.note_emptied(edit self, drive: Text) {
  if @status_of(drive) is :up { fail Refusal.is_up }
  @emptied.add(drive)
}

pub fn Roster.times_up(self, drive: Text) -> Int { @times_put_up.get(drive) else 0 }

pub fn Roster.stint_of(self, drive: Text) -> Stint {
  Stint { roster_id: @id, times_up: @times_up(drive) }
}

// A failure that has no stint may be from before any repair.
fn Roster.still_counts(self, failure: Failure) -> Bool {
  stint = failure.stint else return @times_up(failure.drive) == 0
  stint.roster_id == @id and stint.times_up >= @times_up(failure.drive)
}

pub fn Roster.forgives_any(self, request: Request) -> Bool {
  request.failures.any(failure => not @still_counts(failure))
}

// The request without the failures from before their drives' repairs.
pub fn Roster.forgive(self, request: Request) -> Request {
  claim result == Request { ..request, failures: result.failures }
  claim every failure in result.failures { request.failures.has(failure) }

  // A failure goes if its drive has been put up since, and stays if that drive's stint goes on.
  claim every failure in request.failures {
    times_up_then = failure.stint?.times_up else 0
    if times_up_then < @times_up(failure.drive) {
      not result.failures.has(failure)
    } else if failure.stint == @stint_of(failure.drive) {
      result.failures.has(failure)
    }
  }

  Request { ..request, failures: request.failures.filter(failure => @still_counts(failure)) }
}

// `tapes` has the cartridge of each drive that has one on record.
pub fn Roster.listings(self, tapes: Map<Text, Label>) -> List<Listing> {
  names = Set.of(@started + tapes.keys()).keys().sorted()
  names.map(drive => Listing { drive, status: @status_of(drive), cartridge: tapes.get(drive) })
}
