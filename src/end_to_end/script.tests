// Types commands into the real main, on a simulated machine. The tests in this folder use these
// inside `with_game`, and have a file for each part of the rules.
import server/scenarios { run_command }
import ../narrator

// Plays the lines, and returns all that was printed.
pub fn transcript(arguments: Str, lines: [Str]) -> Text {
  run = run_command(arguments, input: lines.join("\n"))
  expect run.exit_code == 0 and run.stderr == ""
  run.stdout
}

// Splits a list such as "e, hint, park 7" at its commas.
pub fn commands(list: Str) -> List<Str> { list.split_text(", ").list() }

// Plays the stages in one run, and returns the opening and then what each stage printed. A stage is
// one command, or several with commas between them.
pub fn printed_by(arguments: Str, stages: [Str]) -> List<Text> {
  var lines = List<Str>()
  for stage in stages {
    lines.push("---")  // The answer to this shows where the stage begins.
    lines.extend(commands(stage))
  }

  parts =
    transcript(arguments, lines).split_text("{narrator.not_understood}\n").map(part => "{part}")
  expect parts.size == stages.size + 1  // Every command was understood.
  parts
}

// Returns the last park that was drawn, and all that follows it.
pub fn last_scene(printed: Str) -> Text {
  "\n{printed.split_text("\n\n").list().last() else panic("a split has a part")}"
}
