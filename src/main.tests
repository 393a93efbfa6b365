// These tests run the real main on a simulated machine.
import random
import server/scenarios { run_command }
import ./end_to_end/answers {
  losing_mark, no_score, no_slips, of_origin, retry_notice, score_of, west_slip,
}
import ./end_to_end/games {
  blunder, friends_hard_loss, hard_loss, pacing, perfect_sulk, recovery, small_slip,
}
import ./end_to_end/script { last_scene, printed_by, transcript }
import ./graph
import ./helpers { wandering_move }
import ./park { Square }
import ./picture
import ./rules { Position }

pub fn with_game(scene: fn()) { scenarios.run(main, autostart: false, scene) }

// Returns the lines that have to leave the game as it is, each with its answer.
fn harmless_lines(game: Game) -> List<(Text, Text)> {
  advice = game.hint().map(move => narrator.hint(game, move)) else "The hug has been delivered."
  var lines: List<(Text, Text)> = [
    ("look", narrator.scene(game)),
    ("", narrator.scene(game)),
    ("hint", advice),
    ("help", narrator.help),
    ("score", no_score.trim_end()),
    ("review", narrator.review(game)),
    ("dance", narrator.not_understood),
    ("park -1", narrator.not_understood),
    ("level silly", narrator.levels()),
    (
      "retry 0",
      narrator.retry_refusal(if game.is_over() { :no_such_move(game.par()) } else { :not_over }),
    ),
  ]
  for side in Side.all {
    for move in graph.moves_of(side) {
      :refused(reason) = game.position().attempt(game.park(), move) else continue
      lines.push((command.spelling(move), narrator.refusal(reason)))
    }
  }

  lines
}

test "looking, asking and mistyping change nothing, from the start to the hug" with scenarios {
  set_time_limit(120s)
  side = each(Side.all)
  var game = Game(Puzzle(6), side), lines = List<Text>()
  var expected = "{narrator.opening(game)}\n"
  loop {
    for (line, answer) in harmless_lines(game) {
      lines.extend([line, "look"])
      expected.add("{answer}\n{narrator.scene(game)}\n")
    }

    move = game.ask_for_hint() catch _ { break }
    lines.push(command.spelling(move))
    expected.add("{play(edit game, move)}\n")
  }

  with_game(() => {
    expect transcript("--park 6 --side {side.name}", lines) == expected
  })
}

test "a random park has a number below 10,000, which gives the same park again" with scenarios {
  set_time_limit(120s)
  with_game(() => {
    var numbers = Set<u64>()
    for _ in 0..3 {
      opening = transcript("", [])
      (digits, _) = opening.trim_prefix("Leave Me and My Cloud, park ").cut('.')
      number = digits.to_u64() else panic("the first line has the park's number")
      expect number < 10_000
      expect transcript("--park {number}", ["park {number}"]) == opening + opening
      numbers.add(number)
    }

    expect numbers.size > 1
  })
}

test "a bad option is refused" with scenarios {
  with_game(() => {
    bad = ["--side cloud", "--level silly", "--park -1", "--park 18446744073709551616", "extra"]
    for arguments in bad {
      run = run_command(arguments)
      expect run.exit_code == 2 and run.stdout == ""
    }
  })
}

fn way_taken(from: Square, to: Square) -> Str {
  if to.row != from.row {
    return if to.row < from.row { "north" } else { "south" }
  }

  if to.column < from.column { "west" } else { "east" }
}

// Words the computer's turn from where everyone stood, and not from the move that it reported.
fn reply_seen(side: Side, before: Position, after: Position) -> Text {
  if side == :friends {
    way = way_taken(before.sulker, after.sulker)
    if after.sulker == before.footprint { return "The sulker doubles back {way}, under his cloud." }
    return "The sulker trudges {way}."
  }

  if after.abe != before.abe { return "Abe bounds {way_taken(before.abe, after.abe)}." }
  if after.bea != before.bea { return "Bea skips {way_taken(before.bea, after.bea)}." }
  "Abe and Bea wait, beaming."
}

fn check_caption(caption: Str, game: Game) {
  (made, left, par) = (game.moves_made(), game.moves_left(), game.par())
  if not game.is_over() {
    count: Text = if left == 1 { "1 move" } else { "{left} moves" }
    expect caption.starts_with(match game.side {
      :sulker => "\"A hug within {count}, we promise!\"\nMove {made + 1}, par {par}."
      :friends => "You can hug him in {count}, and no sooner.\nMove {made + 1}, par {par}."
    })

    return
  }

  hug = game.position()
  friend = if hug.bea == hug.sulker { "Bea" } else { "Abe" }
  expect caption.starts_with(match hug.turn {
    :friends => "HUG! The sulker walks straight into {friend}'s arms.\nThat took {made} move"
    :sulker => "HUG! {friend} throws both arms around the sulker.\nThat took {made} move"
  })

  expect caption.contains("par is {par}.")
  expect caption.contains("A perfect") == (made == par and not game.was_helped)
}

// Plays a move and checks all that's printed. Returns the words for the reply, if there was one.
fn play_and_check(edit game: Game, move: Move) -> Text? {
  (side, before) = (game.side, game.position())
  promised = game.moves_made() + game.moves_left()
  printed = play(edit game, move)
  finish = game.moves_made() + game.moves_left()
  cost = if side == :sulker { promised - finish } else { finish - promised }
  slip: Text = match cost {
    0 => ""
    1 => "That cost you 1 move.\n"
    else => "That cost you {cost} moves.\n"
  }

  after = game.position()
  reply: Text? = if after.turn == side { reply_seen(side, before, after) } else { none }
  (above, below) = printed.cut_text("\n{picture.draw(game.park(), after)}\n")
  expect above == if reply is some(words) { "{slip}{words}\n" } else { slip }
  check_caption(below else panic("the park is drawn"), game)
  reply
}

test "what's printed after a move is what happened" {
  side = each(Side.all)
  var rng = random.new(0), replies = Set<Text>()
  for seed in [u64(6), 18] {
    var game = Game(Puzzle(seed), side)
    for _ in 0..600 {
      if game.is_over() {
        while game.undo() {}
      }

      move = wandering_move(game, edit rng)
      if play_and_check(edit game, move) is some(reply) { replies.add(reply) }
    }
  }

  // Every reply came up: two kinds of step in four directions, and the friends' wait.
  expect replies.size == if side == :sulker { 9 } else { 8 }
}

test "a retry goes on from before the blunder, and the first loss stands" with scenarios {
  with_game(() => {
    stages = [small_slip, "s", "retry 3", recovery, "review", "score"]
    printed = printed_by("--park 6 --level medium", stages)
    expect printed[2].contains("You lose.")
    expect printed[3] == retry_notice + last_scene(printed[1]) and printed[3].contains("(S)")
    expect printed[3].contains("\n9 moves until sunset, and 2 lifelines left.\nMove 3, par 14.")
    expect printed[4].contains("SUNSET!") and printed[4].contains("You win!")
    expect printed[5] == "{west_slip}\n"
    expect printed[6] == score_of("medium", "0 wins and 1 loss")
  })
}

test "a retry is never perfect, but the game after it can be" with scenarios {
  with_game(() => {
    printed = printed_by("--park 6 --level hard", [
      hard_loss,
      "retry 2",
      "e, e, e, s, n, s, n, s, n, w, n, w",
      "review",
      "again, {perfect_sulk}",
      "score",
    ])
    expect printed[1].contains("You lose.")
    expect printed[2].contains("\n12 moves until sunset, and 0 lifelines left.\nMove 2, par 14.")
    expect printed[3].contains(
      "That took 13 moves, and par is 14. Well played, on a retry.\nYou win!"
    )
    expect not printed[3].contains("perfect") and printed[4] == no_slips
    expect printed[5].contains("A perfect sulk! You almost feel better.\nYou win!")
    expect printed[6] == score_of("hard", "1 win and 1 loss")
  })
}

test "a retry refills the lifelines, and can be undone and retried" with scenarios {
  with_game(() => {
    stages = ["hint, e, hint, w, s", "retry 3", "undo", "w, s", "retry 1", "score"]
    printed = printed_by("--park 6 --level medium", stages)
    expect printed[1].contains("0 lifelines left.") and printed[1].contains("You lose.")
    expect printed[2].contains("and 2 lifelines left.\nMove 3,")
    expect printed[3].contains("\n10 moves until sunset, and 1 lifeline left.\nMove 2,")
    expect printed[4].contains("You lose.")
    expect printed[5] == retry_notice + last_scene(printed[0])
    expect printed[5].contains("\n11 moves until sunset, and 2 lifelines left.\nMove 1,")
    expect printed[6] == score_of("medium", "0 wins and 1 loss")
  })
}

test "a practice game can be retried, but only once it's over" with scenarios {
  with_game(() => {
    printed = printed_by("--park 6", [small_slip, "retry 1", "look", "s", "retry 2"])
    expect printed[2] == "There's no retry until the game is over.\n"
    expect printed[3] == last_scene(printed[1]) and printed[3].contains("Move 3,")
    expect printed[4].ends_with("What now? (undo, review, retry, again, swap, next, quit)\n")
    expect printed[5].starts_with(retry_notice) and not printed[5].contains("sunset")
    expect printed[5].contains("\"A hug within 13 moves, we promise!\"\nMove 2, par 14.")
  })
}

test "a retry needs the number of a move, and the first win stands" with scenarios {
  with_game(() => {
    printed = printed_by("--park 6 --level hard", [
      perfect_sulk,
      "retry",
      "retry 0",
      "retry 14",
      "retry x",
      "look",
      "retry 13",
      "w",
      "score",
    ])
    for answer in printed[2..6] {
      expect answer == "Type retry and the number of a move, from 1 to 13.\n"
    }

    expect printed[6] == last_scene(printed[1]) and printed[6].contains("A perfect sulk!")
    expect printed[7].contains("\n1 move until sunset, and 0 lifelines left.\nMove 13,")
    expect printed[8].contains("You win!") and not printed[8].contains("perfect")
    expect printed[9] == score_of("hard", "1 win and 0 losses")
  })
}

test "a retry from after the slip that lost is refused, and names that slip" with scenarios {
  set_time_limit(120s)
  (arguments, moves, slip) = each(
    ("--level hard", hard_loss, 2),
    ("--level hard --side friends", friends_hard_loss, 2),
    // The first wait spends both spare moves, and it's the third that loses.
    ("--level medium --side friends", "ae, wait{", wait".repeat(13)}", 4),
  )
  with_game(() => {
    stages: List<Text> = [moves, "retry {slip + 1}", "retry 13", "look", "retry {slip}"]
    printed = printed_by("--park 6 {arguments}", stages)
    expect printed[2]
      == "Move {slip} lost the game, so you can't retry a later move. Try retry {slip}.\n"
    expect printed[3] == printed[2] and printed[4] == last_scene(printed[1])
    expect printed[5].starts_with(retry_notice) and printed[5].contains("Move {slip},")
  })
}

test "a refused retry doesn't say that a game can't be won, when undos could win it"
    with scenarios {
  with_game(() => {
    stages = [pacing, "retry 7", "review"]
    printed = printed_by("--park 6 --level easy", stages)
    expect printed[1].contains("You lose.")
    expect printed[2] == "Move 4 lost the game, so you can't retry a later move. Try retry 4.\n"
    expect printed[3].lines().map(line => line.first_bytes(7)) == ["Move 2:", "Move 4:", "Move 7:"]
  })
}

test "a mistyped retry doesn't throw the finished game away" with scenarios {
  with_game(() => {
    stages = [perfect_sulk, "retry 1", "review", "retry 11", "w, n, w", "score"]
    printed = printed_by("--park 6 --level hard", stages)
    expect printed[3] == of_origin + no_slips
    expect printed[4].starts_with(retry_notice) and printed[4].contains("(S)")
    expect printed[4].contains("\n3 moves until sunset, and 0 lifelines left.\nMove 11,")
    expect printed[5].contains("You win!") and not printed[5].contains("perfect")
    expect printed[6] == score_of("hard", "1 win and 0 losses")
  })
}

test "in an unfinished retry, review and retry answer as they did when the game ended"
    with scenarios {
  with_game(() => {
    asked = ["review", "retry 7", "retry 9"]
    printed = printed_by(
      "--park 6 --level easy",
      [pacing] + asked + ["retry 2", "e, hint"] + asked + ["look", "retry 4", "score"],
    )
    expect printed[7] == of_origin + printed[2]
    expect printed[7].lines()[2].starts_with("Move 4:")
      and printed[7].lines()[2].ends_with(losing_mark)
    expect printed[8] == printed[3]
    expect printed[9] == "Type retry and the number of a move, from 1 to 8.\n"
    expect printed[9] == printed[4]
    expect printed[10].contains("\n7 moves until sunset, and 4 lifelines left.\nMove 3,")
    expect printed[11].starts_with(retry_notice) and printed[11].contains("(S)")
    expect printed[11].contains("\n6 moves until sunset, and 5 lifelines left.\nMove 4,")
    expect printed[12] == score_of("easy", "0 wins and 1 loss")
  })
}

test "a finished retry is the one to review and retry, until a new game forgets it" with scenarios {
  with_game(() => {
    printed = printed_by("--park 6 --level medium", [
      blunder,
      "retry 3",
      recovery,
      "review",
      "retry 1",
      "retry 11",
      "again",
      "retry 1",
      "review",
      "score",
    ])
    expect printed[3].contains("You win!") and printed[4] == "{west_slip}\n"
    expect printed[6].starts_with(retry_notice)
    expect printed[6].contains("\n1 move until sunset, and 2 lifelines left.\nMove 11,")
    expect printed[8] == "There's no retry until the game is over.\n"
    expect printed[9] == "There's no review until the game is over.\n"
    expect printed[10] == score_of("medium", "0 wins and 1 loss")
  })
}

test "undoing a retry's ending brings back the game that it came from" with scenarios {
  with_game(() => {
    stages = [small_slip, "s", "retry 1", "s, s", "review", "undo", "review", "retry 3"]
    printed = printed_by("--park 6", stages)
    expect printed[5] == "Move 2: south cost you 12 moves. The hint would have been east.\n"
    expect printed[7] == """
      {of_origin}{west_slip}
      Move 3: south cost you 10 moves. The hint would have been east.

      """
    expect printed[8] == retry_notice + last_scene(printed[1])
    expect printed[8].contains("A hug within 11 moves, we promise!")
  })
}

test "the friends can move between retries too" with scenarios {
  with_game(() => {
    stages = [friends_hard_loss, "retry 1", "retry 3", "retry 2", "score"]
    printed = printed_by("--park 6 --side friends --level hard", stages)
    expect printed[3] == "Move 2 lost the game, so you can't retry a later move. Try retry 2.\n"
    expect printed[4].contains("hug him in 12 moves, and no sooner.\n12 moves until sunset")
    expect printed[5] == score_of("hard", "0 wins and 1 loss")
  })
}
