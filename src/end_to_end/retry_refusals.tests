// When a retry is refused, and why.
import server/scenarios
import ../main { with_game }
import ./answers { retry_notice, score_of }
import ./games { friends_hard_loss, hard_loss, pacing, perfect_sulk, small_slip }
import ./script { last_scene, printed_by }

test "a practice game can be retried, but only once it's over" with scenarios {
  with_game(() => {
    printed = printed_by("--park 6", [small_slip, "retry 1", "look", "s", "retry 2"])
    expect printed[2] == "There's no retry until the game is over.\n"
    expect printed[3] == last_scene(printed[1]) and printed[3].contains("Move 3,")
    expect printed[4].ends_with("What now? (undo, review, retry, again, swap, next, quit)\n")
    expect printed[5].starts_with(retry_notice) and not printed[5].contains("sunset")
    expect printed[5].contains("\"A hug within 13 moves, we promise!\"\nMove 2, par 14.")
  })
}

test "a retry needs the number of a move, and the first win stands" with scenarios {
  with_game(() => {
    printed = printed_by("--park 6 --level hard", [
      perfect_sulk,
      "retry",
      "retry 0",
      "retry 14",
      "retry x",
      "look",
      "retry 13",
      "w",
      "score",
    ])
    for answer in printed[2..6] {
      expect answer == "Type retry and the number of a move, from 1 to 13.\n"
    }

    expect printed[6] == last_scene(printed[1]) and printed[6].contains("A perfect sulk!")
    expect printed[7].contains("\n1 move until sunset, and 0 lifelines left.\nMove 13,")
    expect printed[8].contains("You win!") and not printed[8].contains("perfect")
    expect printed[9] == score_of("hard", "1 win and 0 losses")
  })
}

test "a retry from after the slip that lost is refused, and names that slip" with scenarios {
  set_time_limit(120s)
  (arguments, moves, slip) = each(
    ("--level hard", hard_loss, 2),
    ("--level hard --side friends", friends_hard_loss, 2),
    // The first wait spends both spare moves, and it's the third that loses.
    ("--level medium --side friends", "ae, wait{", wait".repeat(13)}", 4),
  )
  with_game(() => {
    stages: List<Text> = [moves, "retry {slip + 1}", "retry 13", "look", "retry {slip}"]
    printed = printed_by("--park 6 {arguments}", stages)
    expect printed[2]
      == "Move {slip} lost the game, so you can't retry a later move. Try retry {slip}.\n"
    expect printed[3] == printed[2] and printed[4] == last_scene(printed[1])
    expect printed[5].starts_with(retry_notice) and printed[5].contains("Move {slip},")
  })
}

test "a refused retry doesn't say that a game can't be won, when undos could win it"
    with scenarios {
  with_game(() => {
    stages = [pacing, "retry 7", "review"]
    printed = printed_by("--park 6 --level easy", stages)
    expect printed[1].contains("You lose.")
    expect printed[2] == "Move 4 lost the game, so you can't retry a later move. Try retry 4.\n"
    expect printed[3].lines().map(line => line.first_bytes(7)) == ["Move 2:", "Move 4:", "Move 7:"]
  })
}
