// Machines for the scenes that need no tapes. Their libraries answer at once.
import io
import server/scenarios
import ../../main

// This one has no library at all.
pub fn with_tool(scene: fn()) { scenarios.run(main.main, autostart: false, scene) }

// With echo as the library, a read gives its own arguments as the file.
fn echo() -> u8 {
  words: List<Text> = Env.args().map(word => "{word}")
  Console.print(words.join(" "))
  0
}

pub fn with_echo(scene: fn()) {
  scenarios.run(main.main, autostart: false, other_programs: _ => echo(), scene)
}

// A library that fails every job with this verb.
pub fn with_failing(verb: Str, scene: fn()) {
  scenarios.run(
    main.main,
    autostart: false,
    other_programs: _ => if "{Env.args()[0]}" == verb { io.report(1, "no good") } else { echo() },
    scene,
  )
}
