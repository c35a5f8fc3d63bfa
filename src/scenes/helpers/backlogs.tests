// Generated backlogs, and the starts that may find them.
import ../../requests { Label, Request, Step }
import ./folder { DriveName, request_for }

pub table Tape | label: Label {
  a            | "AL8"
  b            | "BL8"
  c            | "CL7"
}

// A request that an earlier run, with any options, left on record.
pub type Leftover {
  tape: Tape,
  position: Int where 0 <= it <= 2,
  is_huge: Bool,
  hours_old: Int where 0 <= it <= 8,
  failure: (DriveName, Step)?,
}

pub type Leftovers = List<Leftover> where it.size <= 8

pub fn Leftover.request(self) -> Request {
  Request {
    ..request_for(@tape.label, @position, @failure),
    size: if @is_huge { 1001 } else { 10 },
    asked_at: Clock.now() - 1h * @hours_old,
  }
}

pub table Start | drives: Str {
  with_d1       | "--drive d1=L8"
  with_d2       | "--drive d2=L7,L8"
  with_both     | "--drive d1=L8 --drive d2=L7,L8"
}

pub fn reason_to_hold(start: Start, request: Request) -> Str? {
  failed_on = request.failures.map(failure => failure.drive)
  d1_can = start is not :with_d2 and request.cartridge != "CL7" and not failed_on.has("d1")
  d2_can = start is not :with_d1 and not failed_on.has("d2")
  if not d1_can and not d2_can { return "no drive can read it" }
  if request.size > 1000 { "the file is larger than all of the disk space" } else { none }
}
