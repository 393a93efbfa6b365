// What `review` lists, and which slip it marks.
import server/scenarios
import ../main { with_game }
import ./answers { losing_mark, no_slips, west_slip }
import ./games { blunder, friends_hard_loss, medium_win, perfect_sulk, recovery, small_slip }
import ./script { printed_by }

// Plays the stages in park 6, and returns what `review` then prints.
fn review_after(arguments: Str, stages: [Str]) -> Text {
  printed_by("--park 6 {arguments}", stages + ["review"])[stages.size + 1]
}

test "a review lists the slips, and marks the one that lost" with scenarios {
  set_time_limit(120s)
  with_game(() => {
    expect review_after("--level hard", ["hint, {perfect_sulk}, w, undo"]) == no_slips
    expect review_after("--level hard", [small_slip])
      == "There's no review until the game is over.\n"
    expect review_after("--level hard", ["{small_slip}, review, {recovery}, n, w"])
      == "{west_slip} {losing_mark}\n"
    expect review_after("--level medium", [medium_win]) == "{west_slip}\n"
    expect review_after("--level medium", ["{medium_win}, again, {blunder}, undo"]) == """
      {west_slip}
      Move 3: south cost you 10 moves. The hint would have been east. {losing_mark}

      """
    expect review_after("--side friends", ["level hard", friends_hard_loss])
      == "Move 2: wait cost you 2 moves. The hint would have been Abe east. {losing_mark}\n"
  })
}

test "a review in practice marks nothing, and leaves out undone moves" with scenarios {
  with_game(() => {
    expect review_after("--level practice", ["{small_slip}, undo, undo, s, w"])
      == "Move 2: west cost you 12 moves. The hint would have been east.\n"
  })
}
