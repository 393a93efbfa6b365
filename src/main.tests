// These tests run the real main on a simulated machine.
import random
import server/scenarios { run_command }
import ./end_to_end/answers { no_score }
import ./end_to_end/script { transcript }
import ./graph
import ./helpers { wandering_move }
import ./park { Square }
import ./picture
import ./rules { Position }

pub fn with_game(scene: fn()) { scenarios.run(main, autostart: false, scene) }

// Returns the lines that have to leave the game as it is, each with its answer.
fn harmless_lines(game: Game) -> List<(Text, Text)> {
  advice = game.hint().map(move => narrator.hint(game, move)) else "The hug has been delivered."
  var lines: List<(Text, Text)> = [
    ("look", narrator.scene(game)),
    ("", narrator.scene(game)),
    ("hint", advice),
    ("help", narrator.help),
    ("score", no_score.trim_end()),
    ("review", narrator.review(game)),
    ("dance", narrator.not_understood),
    ("park -1", narrator.not_understood),
    ("level silly", narrator.levels()),
    (
      "retry 0",
      narrator.retry_refusal(if game.is_over() { :no_such_move(game.par()) } else { :not_over }),
    ),
  ]
  for side in Side.all {
    for move in graph.moves_of(side) {
      :refused(reason) = game.position().attempt(game.park(), move) else continue
      lines.push((command.spelling(move), narrator.refusal(reason)))
    }
  }

  lines
}

test "looking, asking and mistyping change nothing, from the start to the hug" with scenarios {
  set_time_limit(120s)
  side = each(Side.all)
  var game = Game(Puzzle(6), side), lines = List<Text>()
  var expected = "{narrator.opening(game)}\n"
  loop {
    for (line, answer) in harmless_lines(game) {
      lines.extend([line, "look"])
      expected.add("{answer}\n{narrator.scene(game)}\n")
    }

    move = game.ask_for_hint() catch _ { break }
    lines.push(command.spelling(move))
    expected.add("{play(edit game, move)}\n")
  }

  with_game(() => {
    expect transcript("--park 6 --side {side.name}", lines) == expected
  })
}

test "a random park has a number below 10,000, which gives the same park again" with scenarios {
  set_time_limit(120s)
  with_game(() => {
    var numbers = Set<u64>()
    for _ in 0..3 {
      opening = transcript("", [])
      (digits, _) = opening.trim_prefix("Leave Me and My Cloud, park ").cut('.')
      number = digits.to_u64() else panic("the first line has the park's number")
      expect number < 10_000
      expect transcript("--park {number}", ["park {number}"]) == opening + opening
      numbers.add(number)
    }

    expect numbers.size > 1
  })
}

test "a bad option is refused" with scenarios {
  with_game(() => {
    bad = ["--side cloud", "--level silly", "--park -1", "--park 18446744073709551616", "extra"]
    for arguments in bad {
      run = run_command(arguments)
      expect run.exit_code == 2 and run.stdout == ""
    }
  })
}

fn way_taken(from: Square, to: Square) -> Str {
  if to.row != from.row {
    return if to.row < from.row { "north" } else { "south" }
  }

  if to.column < from.column { "west" } else { "east" }
}

// Words the computer's turn from where everyone stood, and not from the move that it reported.
fn reply_seen(side: Side, before: Position, after: Position) -> Text {
  if side == :friends {
    way = way_taken(before.sulker, after.sulker)
    if after.sulker == before.footprint { return "The sulker doubles back {way}, under his cloud." }
    return "The sulker trudges {way}."
  }

  if after.abe != before.abe { return "Abe bounds {way_taken(before.abe, after.abe)}." }
  if after.bea != before.bea { return "Bea skips {way_taken(before.bea, after.bea)}." }
  "Abe and Bea wait, beaming."
}

fn check_caption(caption: Str, game: Game) {
  (made, left, par) = (game.moves_made(), game.moves_left(), game.par())
  if not game.is_over() {
    count: Text = if left == 1 { "1 move" } else { "{left} moves" }
    expect caption.starts_with(match game.side {
      :sulker => "\"A hug within {count}, we promise!\"\nMove {made + 1}, par {par}."
      :friends => "You can hug him in {count}, and no sooner.\nMove {made + 1}, par {par}."
    })

    return
  }

  hug = game.position()
  friend = if hug.bea == hug.sulker { "Bea" } else { "Abe" }
  expect caption.starts_with(match hug.turn {
    :friends => "HUG! The sulker walks straight into {friend}'s arms.\nThat took {made} move"
    :sulker => "HUG! {friend} throws both arms around the sulker.\nThat took {made} move"
  })

  expect caption.contains("par is {par}.")
  expect caption.contains("A perfect") == (made == par and not game.was_helped)
}

// Plays a move and checks all that's printed. Returns the words for the reply, if there was one.
fn play_and_check(edit game: Game, move: Move) -> Text? {
  (side, before) = (game.side, game.position())
  promised = game.moves_made() + game.moves_left()
  printed = play(edit game, move)
  finish = game.moves_made() + game.moves_left()
  cost = if side == :sulker { promised - finish } else { finish - promised }
  slip: Text = match cost {
    0 => ""
    1 => "That cost you 1 move.\n"
    else => "That cost you {cost} moves.\n"
  }

  after = game.position()
  reply: Text? = if after.turn == side { reply_seen(side, before, after) } else { none }
  (above, below) = printed.cut_text("\n{picture.draw(game.park(), after)}\n")
  expect above == if reply is some(words) { "{slip}{words}\n" } else { slip }
  check_caption(below else panic("the park is drawn"), game)
  reply
}

test "what's printed after a move is what happened" {
  side = each(Side.all)
  var rng = random.new(0), replies = Set<Text>()
  for seed in [u64(6), 18] {
    var game = Game(Puzzle(seed), side)
    for _ in 0..600 {
      if game.is_over() {
        while game.undo() {}
      }

      move = wandering_move(game, edit rng)
      if play_and_check(edit game, move) is some(reply) { replies.add(reply) }
    }
  }

  // Every reply came up: two kinds of step in four directions, and the friends' wait.
  expect replies.size == if side == :sulker { 9 } else { 8 }
}
