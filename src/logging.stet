// The worker's log, which goes to standard error.
import system

pub fn log(message: Str) { Log.line(system.unquoted_line(message)) }
