// A tape drive: what it can read, and what it's doing.
import ./requests { FileSize, Label, Position, Request }

// A drive as the operator describes it, as in "d1=L7,L8". It reads the cartridges whose labels end
// with one of its kinds.
pub data Setup { name: Text, kinds: List<Label> }

pub fn is_name(text: Str) -> Bool {
  not text.is_empty() and text.bytes.all(c => c.is_letter() or c.is_digit() or c == '_')
}

pub Setup is Shown {
  fn text(self) -> Text { "{@name}={@kinds.join(",")}" }
}

pub Setup is FromText {
  misfit = "must be a name and the kinds of cartridge that it reads, as in d1=L7,L8"

  fn read(text: Str) -> Setup? {
    (name, some(list)) = text.cut('=') else return none
    if not is_name(name) { return none }

    var kinds = List<Label>()
    for kind in list.split(',') { kinds.push(try Label.of(kind)) }
    Setup { name, kinds }
  }
}

pub fn Setup.is_compatible(self, cartridge: Label) -> Bool {
  @kinds.any(kind => cartridge.ends_with(kind))
}

pub fn Setup.may_read(self, request: Request) -> Bool {
  claim if result {
    every failure in request.failures { failure.drive != @name }
  }

  @is_compatible(request.cartridge) and not request.failures.any(failure => failure.drive == @name)
}

// A cartridge in a drive, and how far along it the drive has read.
pub data Mount { cartridge: Label, last_read: Position? = none }

pub fn Mount.after(request: Request) -> Mount {
  Mount { cartridge: request.cartridge, last_read: request.position }
}

pub fn Mount.is_ahead(self, request: Request) -> Bool {
  if @last_read is some(position) { request.position > position } else { true }
}

// A pass reads a cartridge's requests in position order, until none lies ahead.
pub type State =
  | empty
  | loading(Label)
  | in_pass(Mount)  // It's between two reads.
  | reading(Request)
  | idle(Mount)        // Its pass is over. The cartridge stays in, in case more is asked of it.
  | to_unload(Label?)  // The cartridge is none if an earlier run may have left one in the drive.
  | unloading(Label?)
  | stuck(Label?)  // It wouldn't unload, and is tried again after a rest.

pub fn State.cartridge(self) -> Label? {
  match self {
    :empty => none
    :loading(cartridge) => cartridge
    :in_pass(mount) | :idle(mount) => mount.cartridge
    :reading(request) => request.cartridge
    :to_unload(cartridge) | :unloading(cartridge) | :stuck(cartridge) => cartridge
  }
}

pub fn State.is_giving_up_tape(self) -> Bool { self is :to_unload(_) | :unloading(_) }

// A drive holds disk space for the whole of the file that it's reading.
pub fn State.reserved(self) -> FileSize {
  if self is :reading(request) { request.size } else { 0 }
}

pub fn State.uses_arm(self) -> Bool { self is :loading(_) | :unloading(_) }

pub fn State.has_job(self) -> Bool { @uses_arm() or self is :reading(_) }

// Whether the outcome of the drive's job may count for or against the request.
pub fn State.has_job_for(self, request: Request) -> Bool {
  match self {
    :loading(cartridge) => cartridge == request.cartridge
    :reading(read) => read == request
    else => false
  }
}

pub const shortest_rest = 1m
const longest_rest = 30m

pub type Duty =
  | up
  | down
  | back_up  // It has been put up, and no unload has begun since. A test tape may be inside.

pub data Drive {
  setup: Setup,
  state: State = :to_unload(none),
  duty: Duty = :up,
  has_disputed_tape: Bool = false,  // Its cartridge on record is taken to be in another drive.
  rests_until: Moment? = none,      // It's given no cartridge before then.
  next_rest: Duration = shortest_rest,
}

pub fn Drive.is_in_service(self) -> Bool { @duty is not :down and @rests_until is none }

pub fn Drive.is_free(self) -> Bool { @is_in_service() and @state is :empty | :idle(_) }

// Someone may be working on a down drive that has no cartridge on record, so it gets no job.
pub fn Drive.counts_as_empty(self) -> Bool {
  @state is :empty
    or (@duty is :down and not @has_disputed_tape and @state is :to_unload(none) | :stuck(none))
}

// Ends the pass of a drive that has gone down, and has one that's back up unloaded.
pub fn Drive.follow_duty(edit self) {
  match @state {
    :in_pass(mount) | :idle(mount) if @duty is not :up => @state = :to_unload(mount.cartridge)
    :empty if @duty is :back_up => @state = :to_unload(none)
    else => {}
  }
}

pub fn Drive.end_rest(edit self) {
  @rests_until = none
  if @state is :stuck(cartridge) { @state = :to_unload(cartridge) }
}

// Each rest is longer than the last, so that a dead drive takes little of the arm's time.
pub fn Drive.rest(edit self, now: Moment) {
  if @rests_until is not none { return }
  @rests_until = now + @next_rest
  @next_rest = min(@next_rest * 2, longest_rest)
}

// A drive that this run's start left out, and that has a cartridge on record.
pub data AbsentDrive { name: Text, cartridge: Label }

test "a drive's description is read back as it's written" {
  setup = Setup.read("d_1=L7,L8") else panic("it's valid")
  expect "{setup}" == "d_1=L7,L8"
  expect setup.is_compatible("PH0001L7") and not setup.is_compatible("L80001L9")
  expect Setup.read(each("d1", "=L8", "d1=", "d1=L8,", "d1=l8", "-d=L8")) is none
}
