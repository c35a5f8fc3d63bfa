// What a physicist asks for: one file, at one position on one cartridge.
import json { Json }

// A cartridge's barcode. Labels are part of file names and are passed to the library's program, so
// they have only capitals and digits.
pub type Label = Text where is_label(it)

pub fn is_label(text: Str) -> Bool {
  1 <= text.size <= 32 and text.bytes.all(byte => byte is 'A'..='Z' | '0'..='9')
}

// Where a file is on its tape. A higher position is further from the start.
pub type Position = Int where it >= 0

// The limit is the most that the system can reserve for one file.
pub type FileSize = Int where 0 <= it <= 1 << 61

pub type Step = load | read

// A drive's time in service, which lasts until it's next put up.
pub data Stint { roster_id: Int, times_up: Int }

// A drive's attempt at a request. It isn't given another until it has been repaired.
pub data Failure {
  drive: Text,
  step: Step,
  reason: Text,
  stint: Stint? = none,  // An older version's record doesn't say.
}

pub data Request {
  cartridge: Label,
  position: Position,
  size: FileSize,
  asked_at: Moment,
  failures: List<Failure> = [],
}

pub Request is Json { is_saved = true }

// The name of the request's record, and of the file once it has landed.
pub fn Request.name(self) -> Text { "{@cartridge}.{@position}" }

// A request stays the same whatever fails, but one that's made again for its file is another.
pub fn Request.is_same_asking(self, other: Request) -> Bool {
  @cartridge == other.cartridge and @position == other.position and @asked_at == other.asked_at
}

// Reads a name such as "PH0001L8.12", but only as `Request.name` writes it.
pub fn parse_name(name: Str) -> (Label, Position)? {
  (label, some(digits)) = name.cut('.') else return none
  position = try Position.of(try digits.to_int())
  if digits != "{position}" { return none }
  (try Label.of(label), position)
}

pub table BadLine | message: LogLine {
  wrong_shape     | "expected CARTRIDGE POSITION SIZE"
  bad_cartridge   | "a cartridge's label is 1 to 32 capitals and digits"
  bad_position    | "the position has to be a whole number, from 0 up"
  bad_size        | "the size has to be a number of bytes, from 0 up"
}

// The line that asks for this file.
pub fn Request.line(self) -> Text { "{@cartridge} {@position} {@size}" }

// Reads a line such as "PH0001L8 12 5000000".
pub fn parse(line: [u8], asked_at: Moment) -> Request {
  text = line.utf8() else fail BadLine.wrong_shape
  [label, position, size] = text.words().list() else fail BadLine.wrong_shape
  Request {
    cartridge: Label.of(label) else fail BadLine.bad_cartridge,
    position: Position.of(position.to_int() else fail BadLine.bad_position)
      else fail BadLine.bad_position,
    size: FileSize.of(size.to_int() else fail BadLine.bad_size) else fail BadLine.bad_size,
    asked_at,
  }
}
