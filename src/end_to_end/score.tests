// Which games count in the score.
import server/scenarios
import ../main { with_game }
import ./answers { left_unfinished, level_list, score_of }
import ./games { blunder, friends_hard_loss, medium_win }
import ./script { printed_by }

test "a finished game counts once" with scenarios {
  with_game(() => {
    stages = ["{medium_win}, review, again, {blunder}, undo, review", "score", "next", "score"]
    printed = printed_by("--park 6 --level medium", stages)
    expect printed[2] == score_of("medium", "1 win and 1 loss")
    expect printed[4] == printed[2] and not printed.join("").contains(left_unfinished)
  })
}

test "leaving a game is a loss at its own level, but only once it has begun" with scenarios {
  with_game(() => {
    stages = ["swap", "ae", "level silly", "look", "level hard", "score"]
    printed = printed_by("--park 6 --level easy", stages)
    expect printed[0].contains("\n9 moves until sunset, and 5 lifelines left.")
    expect printed[1].starts_with("Leave Me") and printed[1].contains("17 moves until sunset")
    expect printed[3] == level_list
    expect printed[2].ends_with(printed[4])
    expect printed[5].starts_with("{left_unfinished} easy.\nLeave Me")
    expect printed[5].contains("You're Abe and Bea.")
      and printed[5].contains("13 moves until sunset")
    expect printed[6] == score_of("easy", "0 wins and 1 loss")
  })
}

test "leaving a retry halfway is no loss" with scenarios {
  with_game(() => {
    stages = [friends_hard_loss, "retry 2", "ae", "next", "score"]
    printed = printed_by("--park 6 --side friends --level hard", stages)
    expect printed[1].contains("You lose.")
    expect printed[2].contains("hug him in 12 moves, and no sooner.\n12 moves until sunset")
    expect printed[4].starts_with("Leave Me") and not printed[4].contains("loss")
    expect printed[5] == score_of("hard", "0 wins and 1 loss")
  })
}

test "leaving after a lifeline is a loss, though no move stands" with scenarios {
  with_game(() => {
    printed = printed_by("--park 6 --level easy", ["hint", "e, undo", "hint", "hint", "level easy"])
    expect printed[1].ends_with("and 4 lifelines left.\n")
    expect printed[2].contains("and 3 lifelines left.\nMove 1,")
    expect printed[3] == "Hint: go east. (e)\n9 moves until sunset, and 2 lifelines left.\n"
    expect printed[4] == printed[3]
    expect printed[5].starts_with("{left_unfinished} easy.\n")
    expect printed[5].contains("and 5 lifelines left.")
  })
}
