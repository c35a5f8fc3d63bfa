// Where each record in waiting/ stands with the worker. One that it hasn't seen has no standing.
import ./requests { Request }
import ./scheduler { Misfit, Obstacle }

// Users are told that a request is "held" if it's blocked or ruled out.
pub type Standing =
  | inherited                       // It was on record at the start, and hasn't been read yet.
  | unreadable(is_inherited: Bool)  // That has been logged, and each scan tries it again.
  | scheduled                       // The scheduler has it, and can serve it.
  | blocked(Obstacle)               // The scheduler has it, but it waits for the operator.
  | ruled_out(Frozen<RuledOut>)     // It's inherited, and this run's options can't serve it.

// A request that the scheduler wouldn't take. It's kept, since a repair may change that.
pub data RuledOut { request: Request, misfit: Misfit }

// Whether its record has yet to be read.
pub fn Standing.is_unjudged(self) -> Bool { self is :inherited | :unreadable(_) }

pub fn Standing.is_with_scheduler(self) -> Bool { self is :scheduled | :blocked(_) }

// Whether `--until-done` would leave it on record without a try.
pub fn Standing.is_skipped(self) -> Bool { self is :unreadable(_) | :blocked(_) | :ruled_out(_) }
