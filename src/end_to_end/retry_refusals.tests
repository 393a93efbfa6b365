// When a retry is refused, and why.
import server/scenarios
import ../main { with_game }
import ./answers { no_retry_yet, no_review_yet, retry_notice, score_of }
import ./games { friends_hard_loss, hard_loss, pacing, perfect_sulk, small_slip }
import ./script { last_scene, printed_by }

test "a practice game can be retried, but only once it's over" with scenarios {
  with_game(() => {
    printed = printed_by("--park 6", [small_slip, "retry 1", "look", "s", "retry 2"])
    expect printed[2] == no_retry_yet
    expect printed[3] == last_scene(printed[1]) and printed[3].contains("Move 3,")
    expect printed[4].ends_with("What now? (undo, review, retry, again, swap, next, quit)\n")
    expect printed[5].starts_with(retry_notice) and not printed[5].contains("sunset")
    expect printed[5].contains("\"A hug within 13 moves, we promise!\"\nMove 2, par 14.")
  })
}

test "a retry needs the number of a move, and the first win stands" with scenarios {
  with_game(() => {
    printed = printed_by("--park 6 --level hard", [
      perfect_sulk,
      "retry",
      "retry 0",
      "retry 14",
      "retry x",
      "look",
      "retry 13",
      "w",
      "score",
    ])
    for answer in printed[2..6] {
      expect answer == "Type retry and the number of a move, from 1 to 13.\n"
    }

    expect printed[6] == last_scene(printed[1]) and printed[6].contains("A perfect sulk!")
    expect printed[7].contains("\n1 move until sunset, and 0 lifelines left.\nMove 13,")
    expect printed[8].contains("You win!") and not printed[8].contains("perfect")
    expect printed[9] == score_of("hard", "1 win and 0 losses")
  })
}

test "a retry from after the slip that lost is refused, and names that slip" with scenarios {
  set_time_limit(120s)
  (arguments, moves, slip_numbers, losing_move, late_move) = each(
    ("--level hard", hard_loss, "2", 2, 13),
    ("--level hard --side friends", friends_hard_loss, "2", 2, 13),
    // The first wait spends both spare moves, and it's the third that loses.
    ("--level medium --side friends", "ae{", wait".repeat(14)}", "2 4 6 8 10 12 14", 4, 13),
    // Undos could still win from move 7, so the refusal mustn't say that nothing could.
    ("--level easy", pacing, "2 4 7", 4, 7),
  )
  with_game(() => {
    printed = printed_by("--park 6 {arguments}", [
      moves,
      "retry {losing_move + 1}",
      "retry {late_move}",
      "look",
      "review",
      "retry {losing_move}",
    ])
    expect printed[1].contains("You lose.")
    expect printed[2]
      == "Move {losing_move} lost the game, so you can't retry a later move. Try retry {losing_move}.\n"
    expect printed[3] == printed[2] and printed[4] == last_scene(printed[1])

    // The review still lists the slips that can't be retried.
    expect printed[5].lines().map(line => copy line.cut(':').0)
      == slip_numbers.words().map(number => "Move {number}")
    expect printed[6].starts_with(retry_notice) and printed[6].contains("Move {losing_move},")
  })
}

test "a retry's number is digits alone, and another park leaves nothing to retry" with scenarios {
  with_game(() => {
    printed = printed_by("--park 6 --level medium", [
      "e",
      "retry x",
      "w, s",
      "retry +1, retry 1 2",
      "RETRY  003",
      "park 7",
      "review, retry 1",
      "score",
    ])
    expect printed[2] == no_retry_yet and printed[3].contains("You lose.")
    expect printed[4] == "Type retry and the number of a move, from 1 to 3.\n".repeat(2)
    expect printed[5].contains("\n9 moves until sunset, and 2 lifelines left.\nMove 3,")
    expect not printed[6].contains("loss")
    expect printed[6].contains("\n12 moves until sunset, and 2 lifelines left.\nMove 1, par 15.")
    expect printed[7] == no_review_yet + no_retry_yet
    expect printed[8] == score_of("medium", "0 wins and 1 loss")
  })
}
