// What a line means, and what a mistyped one costs.
import server/scenarios
import ../main { with_game }
import ./answers { no_score }
import ./script { commands, last_scene, transcript }
import ../command
import ../game { Game }
import ../graph
import ../narrator
import ../puzzle { Puzzle }
import ../rules { Side }
import ../session { Session }

test "mistyped and forbidden moves cost nothing" with scenarios {
  with_game(() => {
    opening = transcript("--park 3", [])
    (_, some(scene)) = opening.cut_text("\n\n") else panic("a blank line comes before the park")
    expect transcript("--park 3", ["dance", "wait", "a n", "look"]) == opening + """
      I didn't follow that. Type help for the commands.
      You're too cross to stand still.
      That's the other side's move. The sulker types n, and a friend a n or b n.

      {scene}
      """
  })
}

test "the short commands do what the long ones do" with scenarios {
  with_game(() => {
    short = transcript("--park 6", ["h", "right", "undo", "up", "q", "look"])
    expect short == transcript("--park 6", ["hint", "e", "undo", "n"])
    expect not short.contains(narrator.not_understood)
  })
}

test "u is refused like d, l and r, and the game can still be perfect" with scenarios {
  (before, after) = (commands("e, e, e, e, s"), commands("up, s, n, s, n, w"))
  with_game(() => {
    start = transcript("--park 6 --level medium", before)
    printed =
      transcript("--park 6 --level medium", before + ["u", "U", "d", "l", "r", "look"] + after)
    refusals = "I didn't follow that. Type help for the commands.\n".repeat(5)
    expect start.contains("\n6 moves until sunset, and 2 lifelines left.\nMove 6,")
    expect printed.starts_with(start + refusals + last_scene(start))
    expect printed.contains("A perfect sulk! You almost feel better.\nYou win!")
    expect not narrator.help.contains("just u")
  })
}

test "help explains the game, and nothing is read after quit" with scenarios {
  with_game(() => {
    expect transcript("--park 3", ["help", "quit", "look"]).ends_with("{narrator.help}\n")
  })
}

// Returns the lines that have to leave the game as it is, each with its answer.
fn harmless_lines(game: Game) -> List<(Text, Text)> {
  advice =
    game.best_move().map(move => narrator.hint(game, move)) else "The hug has been delivered."
  var lines: List<(Text, Text)> = [
    ("look", narrator.scene(game)),
    ("", narrator.scene(game)),
    ("hint", advice),
    ("help", narrator.help),
    ("score", no_score.trim_end()),
    ("review", narrator.review(game)),
    ("dance", narrator.not_understood),
    ("park -1", narrator.not_understood),
    ("level silly", narrator.levels()),
    (
      "retry 0",
      narrator.retry_refusal(if game.is_over() { :no_such_move(game.par()) } else { :not_over }),
    ),
  ]
  for side in Side.all {
    for move in graph.moves_of(side) {
      :refused(reason) = game.position().attempt(game.park(), move) else continue
      lines.push((command.spelling(move), narrator.chase_refusal(reason)))
    }
  }

  lines
}

test "looking, asking and mistyping change nothing, from the start to the hug" with scenarios {
  set_time_limit(120s)
  side = each(Side.all)
  var session = Session(Puzzle(6), side), lines = List<Text>()
  var expected = "{narrator.opening(session.game)}\n"
  loop {
    for (line, answer) in harmless_lines(session.game) {
      lines.extend([line, "look"])
      expected.add("{answer}\n{narrator.scene(session.game)}\n")
    }

    move = session.game.best_move() else break
    _ = session.hint()  // One of those lines was a hint.
    lines.push(command.spelling(move))
    expected.add("{session.play(move)}\n")
  }

  with_game(() => {
    expect transcript("--park 6 --side {side.name}", lines) == expected
  })
}
