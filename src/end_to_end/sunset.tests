// When the sun sets at each level, and who wins.
import server/scenarios
import ../main { with_game }
import ./answers { is_final, left_unfinished, no_score, no_slips, none_left }
import ./games {
  blunder, late_chase, medium_win, needless_wait, perfect_sulk, recovery, small_slip,
}
import ./script { printed_by }
import ../command
import ../game { Game }
import ../puzzle { Puzzle }

test "a sulker who never slips wins at hard" with scenarios {
  with_game(() => {
    printed = printed_by("--park 6 --level hard", ["hint, {perfect_sulk}", "w, undo, hint"])
    expect printed[0].contains("The level is hard.")
    expect printed[0].contains("You can last until sunset.\n13 moves until sunset, and 0 lifelines")
    expect printed[1].starts_with("{none_left}Abe bounds east.")
    expect printed[1].contains("\n1 move until sunset")
    expect printed[1].ends_with("""
      SUNSET! Abe and Bea wave, and go home for supper.
      Alone at last, the sulker watches his cloud turn pink, and smiles.
      That took 13 moves, and par is 14. A perfect sulk! You almost feel better.
      You win!
      What now? (review, retry, score, again, swap, next, quit)

      """)
    expect printed[2] == is_final.repeat(3)
    expect not printed.join("").contains("promise")
  })
}

test "a sulker who slips once at hard is hugged on the last move" with scenarios {
  with_game(() => {
    printed = printed_by("--park 6 --level hard", [small_slip, "{recovery}, n, w"])
    expect printed[1].contains("\"A hug within 11 moves, we promise!\"\n11 moves until sunset")
    expect printed[2].contains("throws both arms around the sulker.\nThat took 13 moves")
    expect printed[2].contains("You had more sulk left in you.\nYou lose.")
  })
}

test "a sulker at medium survives a small slip, but not a blunder" with scenarios {
  with_game(() => {
    printed = printed_by("--park 6 --level medium", [medium_win, "again, {blunder}", "undo"])
    expect printed[1].contains("SUNSET!") and not printed[..2].join("").contains("promise")
    expect printed[1].contains(
      "11 moves, and par is 14. They gained on you, but not enough.\nYou win!"
    )
    expect printed[2].contains("straight into Abe's arms.") and printed[2].contains("You lose.")
    expect printed[3] == is_final
  })
}

test "a slip that the friends can afford at medium loses at hard" with scenarios {
  with_game(() => {
    printed = printed_by("--park 6 --side friends --level medium", [
      needless_wait,
      "{late_chase}, an, bn",
      "level hard",
      needless_wait,
      late_chase,
    ])
    expect printed[1].contains("That cost you 2 moves.")
    expect printed[1].contains("hug him in 13 moves, and no sooner.\n13 moves until sunset")
    expect printed[2].contains("That took 15 moves, and par is 13. Damp, but delivered.\nYou win!")
    expect printed[4].contains("The sulker can last until sunset.\n11 moves until sunset")
    expect printed[5].contains("SUNSET!")
    expect printed[5].contains("par is 13. The hug will keep until tomorrow.\nYou lose.")
  })
}

test "practice has no sunset, lifelines or score" with scenarios {
  var game = Game(Puzzle(6), :friends), hinted = "swap"
  while game.best_move() is some(move) {
    hinted.add(", hint, {command.spelling(move)}")
    _ = game.play(move)
  }

  with_game(() => {
    printed = printed_by("--park 6", [perfect_sulk, hinted, "review", "undo", "score"])
    expect printed[0].contains("A hug within 14 moves, we promise!")
    expect printed[1].contains("\"A hug within 1 move, we promise!\"\nMove 14, par 14.")
    expect printed[2].count("Hint:") == 13 and not printed[2].contains("perfect")
    expect printed[2].contains("That took 13 moves, and par is 13.")
    expect printed[3] == no_slips and printed[4].contains("Move 13, par 13.")
    expect printed[5] == no_score
    for words in ["sunset", "lifeline", "You win", left_unfinished] {
      expect not printed.join("").contains(words)
    }
  })
}
