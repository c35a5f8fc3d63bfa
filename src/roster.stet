// What's on record about the drives themselves. The operator's commands and the worker share it.
import json { Json }
import ./requests { Label }

pub data Roster {
  started: List<Text> = [],  // The latest start's drives.
}

pub Roster is Json { is_saved = true }

pub type Status = up | absent

pub data Listing { drive: Text, status: Status, cartridge: Label? }

fn Roster.status_of(self, drive: Text) -> Status {
  if not @started.has(drive) { :absent } else { :up }
}

// `tapes` has the cartridge of each drive that has one on record.
pub fn Roster.listings(self, tapes: Map<Text, Label>) -> List<Listing> {
  names = Set.of(@started + tapes.keys()).keys().sorted()
  names.map(drive => Listing { drive, status: @status_of(drive), cartridge: tapes.get(drive) })
}
