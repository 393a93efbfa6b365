// These tests run the real main on a simulated machine.
import server/scenarios { run_command }

fn with_game(scene: fn()) { scenarios.run(main, autostart: false, scene) }

// Plays the lines, and returns all that was printed.
fn transcript(arguments: Str, lines: [Str]) -> Text {
  run = run_command(arguments, input: lines.join("\n"))
  expect run.exit_code == 0 and run.stderr == ""
  run.stdout
}

test "mistyped and forbidden moves cost nothing" with scenarios {
  with_game(() => {
    opening = transcript("--park 3", [])
    (_, some(scene)) = opening.cut_text("\n\n") else panic("a blank line comes before the park")
    expect transcript("--park 3", ["dance", "wait", "a n", "look"]) == opening + """
      I didn't follow that. Type help for the commands.
      You're too cross to stand still.
      That's the other side's move. The sulker types n, and a friend a n or b n.

      {scene}
      """
  })
}

test "help explains the game, and nothing is read after quit" with scenarios {
  with_game(() => {
    expect transcript("--park 3", ["help", "quit", "look"]).ends_with("{narrator.help}\n")
  })
}

test "a bad option is refused" with scenarios {
  with_game(() => {
    for arguments in ["--side cloud", "--park -1", "--park 18446744073709551616", "extra"] {
      run = run_command(arguments)
      expect run.exit_code == 2 and run.stdout == ""
    }
  })
}

test "a new game starts just as it would from the command line" with scenarios {
  set_time_limit(120s)
  with_game(() => {
    expect transcript("--park 6", ["e", "again"]).ends_with(transcript("--park 6", []))
    expect transcript("--park 6", ["e", "swap"])
      .ends_with(transcript("--park 6 --side friends", []))
    expect transcript("--side friends", ["park 4"])
      .ends_with(transcript("--park 4 --side friends", []))
    expect transcript("--park 6", ["next"]).ends_with(transcript("--park 7", []))
    expect transcript("--park 18446744073709551615", ["next"]).ends_with(transcript("--park 0", []))
  })
}
