// Which games are perfect.
import server/scenarios
import ../main { with_game }
import ./answers { no_slips, score_of }
import ./games { perfect_practice_sulk }
import ./script { commands, printed_by, transcript }

test "a sulker who lasts until par has a perfect sulk" with scenarios {
  with_game(() => {
    printed = transcript("--park 6", commands(perfect_practice_sulk))
    expect printed.contains("Bea skips north.") and not printed.contains("That cost you")
    expect printed.contains("HUG! Bea throws both arms around the sulker.")
    expect printed.contains("That took 14 moves, and par is 14. A perfect sulk!")
  })
}

test "a hint or an undo keeps a game at par from being perfect" with scenarios {
  (before, after) =
    each(("hint", "look"), ("e, undo", "look"), ("s, w, undo, undo", "look"), ("look", "undo, s"))
  with_game(() => {
    printed = printed_by("--park 6", [before, perfect_practice_sulk, after])
    expect printed[3].contains(
      "That took 14 moves, and par is 14. Well played, with a little help.\n"
    )
  })
}

test "help that wasn't given, or was given in another game, leaves a game perfect" with scenarios {
  with_game(() => {
    printed = printed_by("--park 6", ["hint, again, undo, {perfect_practice_sulk}", "hint, look"])
    expect printed[2].contains("A perfect sulk!")
  })
}

test "friends who never slip win a perfect hug at hard" with scenarios {
  with_game(() => {
    stages = ["ae, ae, ae, ae, ae, bn, be, be, an, aw, aw, aw, an", "review", "score"]
    printed = printed_by("--park 6 --side friends --level hard", stages)
    expect printed[1].contains("""
      HUG! The sulker walks straight into Abe's arms.
      That took 13 moves, and par is 13. A perfect hug! He very nearly smiles.
      You win!
      """)
    expect printed[2] == no_slips
    expect printed[3] == score_of("hard", "1 win and 0 losses")
  })
}
