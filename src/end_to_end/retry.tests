// Where a retry goes on from, and what it keeps.
import server/scenarios
import ../main { with_game }
import ./answers { no_slips, retry_notice, score_of, west_slip }
import ./games { blunder, hard_loss, perfect_sulk, recovery, small_slip }
import ./script { last_scene, printed_by }

test "a retry goes on from before the blunder, and the first loss stands" with scenarios {
  with_game(() => {
    stages = [small_slip, "s", "retry 3", recovery, "review", "score"]
    printed = printed_by("--park 6 --level medium", stages)
    expect printed[2].contains("You lose.")
    expect printed[3] == retry_notice + last_scene(printed[1]) and printed[3].contains("(S)")
    expect printed[3].contains("\n9 moves until sunset, and 2 lifelines left.\nMove 3, par 14.")
    expect printed[4].contains("SUNSET!") and printed[4].contains("You win!")
    expect printed[5] == "{west_slip}\n"
    expect printed[6] == score_of("medium", "0 wins and 1 loss")
  })
}

test "a retry is never perfect, but the game after it can be" with scenarios {
  with_game(() => {
    printed = printed_by("--park 6 --level hard", [
      hard_loss,
      "retry 2",
      "e, e, e, s, n, s, n, s, n, w, n, w",
      "review",
      "again, {perfect_sulk}",
      "score",
    ])
    expect printed[1].contains("You lose.")
    expect printed[2].contains("\n12 moves until sunset, and 0 lifelines left.\nMove 2, par 14.")
    expect printed[3].contains(
      "That took 13 moves, and par is 14. Well played, on a retry.\nYou win!"
    )
    expect not printed[3].contains("perfect") and printed[4] == no_slips
    expect printed[5].contains("A perfect sulk! You almost feel better.\nYou win!")
    expect printed[6] == score_of("hard", "1 win and 1 loss")
  })
}

test "a retry refills the lifelines, and can be undone and retried" with scenarios {
  with_game(() => {
    stages = ["hint, e, hint, w, s", "retry 3", "undo", "w, s", "retry 1", "score"]
    printed = printed_by("--park 6 --level medium", stages)
    expect printed[1].contains("0 lifelines left.") and printed[1].contains("You lose.")
    expect printed[2].contains("and 2 lifelines left.\nMove 3,")
    expect printed[3].contains("\n10 moves until sunset, and 1 lifeline left.\nMove 2,")
    expect printed[4].contains("You lose.")
    expect printed[5] == retry_notice + last_scene(printed[0])
    expect printed[5].contains("\n11 moves until sunset, and 2 lifelines left.\nMove 1,")
    expect printed[6] == score_of("medium", "0 wins and 1 loss")
  })
}

test "a retry that's undone to move 1 is still a retry" with scenarios {
  with_game(() => {
    stages = [blunder, "retry 2, undo", "e, e, e, e, s, n, s, n, s, n, w", "review", "score"]
    printed = printed_by("--park 6 --level medium", stages)
    expect printed[1].contains("You lose.")
    expect last_scene(printed[2]).contains("\n11 moves until sunset, and 1 lifeline left.\nMove 1,")
    expect printed[3].contains("Well played, on a retry.\nYou win!")
    expect printed[4] == no_slips
    expect printed[5] == score_of("medium", "0 wins and 1 loss")
  })
}
