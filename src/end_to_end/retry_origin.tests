// Which game `review` and `retry` speak of, during a retry and after it.
import server/scenarios
import ../main { with_game }
import ./answers {
  losing_mark, no_retry_yet, no_review_yet, no_slips, of_origin, retry_notice, score_of, west_slip,
}
import ./games { blunder, friends_hard_loss, pacing, perfect_sulk, recovery, small_slip }
import ./script { last_scene, printed_by }

test "a mistyped retry doesn't throw the finished game away" with scenarios {
  with_game(() => {
    stages = [perfect_sulk, "retry 1", "review", "retry 11", "w, n, w", "score"]
    printed = printed_by("--park 6 --level hard", stages)
    expect printed[3] == of_origin + no_slips
    expect printed[4].starts_with(retry_notice) and printed[4].contains("(S)")
    expect printed[4].contains("\n3 moves until sunset, and 0 lifelines left.\nMove 11,")
    expect printed[5].contains("You win!") and not printed[5].contains("perfect")
    expect printed[6] == score_of("hard", "1 win and 0 losses")
  })
}

test "in an unfinished retry, review and retry answer as they did when the game ended"
    with scenarios {
  with_game(() => {
    asked = ["review", "retry 7", "retry 9"]
    printed = printed_by(
      "--park 6 --level easy",
      [pacing] + asked + ["retry 2", "e, hint"] + asked + ["look", "retry 4", "score"],
    )
    expect printed[7] == of_origin + printed[2]
    expect printed[7].lines()[2].starts_with("Move 4:")
      and printed[7].lines()[2].ends_with(losing_mark)
    expect printed[8] == printed[3]
    expect printed[9] == "Type retry and the number of a move, from 1 to 8.\n"
    expect printed[9] == printed[4]
    expect printed[10].contains("\n7 moves until sunset, and 4 lifelines left.\nMove 3,")
    expect printed[11].starts_with(retry_notice) and printed[11].contains("(S)")
    expect printed[11].contains("\n6 moves until sunset, and 5 lifelines left.\nMove 4,")
    expect printed[12] == score_of("easy", "0 wins and 1 loss")
  })
}

test "a finished retry is the one to review and retry, until a new game forgets it" with scenarios {
  with_game(() => {
    printed = printed_by("--park 6 --level medium", [
      blunder,
      "retry 3",
      recovery,
      "review",
      "retry 1",
      "retry 11",
      "again",
      "retry 1",
      "review",
      "score",
    ])
    expect printed[3].contains("You win!") and printed[4] == "{west_slip}\n"
    expect printed[6].starts_with(retry_notice)
    expect printed[6].contains("\n1 move until sunset, and 2 lifelines left.\nMove 11,")
    expect printed[8] == no_retry_yet
    expect printed[9] == no_review_yet
    expect printed[10] == score_of("medium", "0 wins and 1 loss")
  })
}

test "undoing a retry's ending brings back the game that it came from" with scenarios {
  with_game(() => {
    stages = [small_slip, "s", "retry 1", "s, s", "review", "undo", "review", "retry 3"]
    printed = printed_by("--park 6", stages)
    expect printed[5] == "Move 2: south cost you 12 moves. The hint would have been east.\n"
    expect printed[7] == """
      {of_origin}{west_slip}
      Move 3: south cost you 10 moves. The hint would have been east.

      """
    expect printed[8] == retry_notice + last_scene(printed[1])
    expect printed[8].contains("A hug within 11 moves, we promise!")
  })
}

test "the friends can move between retries too" with scenarios {
  with_game(() => {
    stages = [friends_hard_loss, "retry 1", "retry 3", "retry 2", "score"]
    printed = printed_by("--park 6 --side friends --level hard", stages)
    expect printed[3] == "Move 2 lost the game, so you can't retry a later move. Try retry 2.\n"
    expect printed[4].contains("hug him in 12 moves, and no sooner.\n12 moves until sunset")
    expect printed[5] == score_of("hard", "0 wins and 1 loss")
  })
}

test "a retry of a finished retry forgets the first game" with scenarios {
  with_game(() => {
    printed = printed_by("--park 6", [blunder, "retry 1, s, s", "retry 2, review", "retry 3"])
    expect printed[1].contains("HUG!") and printed[2].contains("HUG!")
    expect printed[3].ends_with(
      "{of_origin}Move 2: south cost you 12 moves. The hint would have been east.\n"
    )
    expect printed[4] == "Type retry and the number of a move, from 1 to 2.\n"
  })
}
