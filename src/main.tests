// Runs the real main on a simulated machine, for the tests in scenes/, which has a file for each
// subject.
import server/scenarios { run_command }

// Two people play on this river:
//   . . . G
//   . D E F
//   A B C .
pub const creek = "--play both --width creek --number 1"

pub fn with_machine(scene: fn()) { scenarios.run(main, autostart: false, scene) }

// Types the lines, which are separated by commas here, and returns all that's printed.
pub fn transcript(arguments: Str, lines: Str) -> Text {
  result = run_command(arguments, input: lines.replace(",", "\n"))
  expect result.exit_code == 0 and result.stderr == ""
  result.stdout
}

// Returns what's printed after the opening, without the drawings and the empty lines.
pub fn outline(arguments: Str, lines: Str) -> Text {
  printed = transcript(arguments, lines)
  (_, some(game)) = printed.cut_text("can win it.\n") else panic("no start")
  var kept = "", is_drawing = false
  for line in game.lines() {
    if line.starts_with("####") {
      is_drawing = not is_drawing
    } else if not is_drawing and not line.is_empty() {
      kept.add("{line}\n")
    }
  }

  kept
}
