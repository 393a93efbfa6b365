// What `review` lists, and which slip it marks.
import server/scenarios
import ../main { with_game }
import ./answers { losing_mark, no_review_yet, no_slips, west_slip }
import ./games { blunder, friends_hard_loss, medium_win, perfect_sulk, recovery, small_slip }
import ./script { printed_by }

// Plays the stages in park 6, and returns what `review` then prints.
fn review_after(arguments: Str, stages: [Str]) -> Text {
  printed_by("--park 6 {arguments}", stages + ["review"])[stages.size + 1]
}

test "a review lists the slips, and marks the one that lost" with scenarios {
  set_time_limit(120s)
  with_game(() => {
    expect review_after("--level hard", ["hint, {perfect_sulk}, w, undo"]) == no_slips
    expect review_after("--level hard", [small_slip]) == no_review_yet
    expect review_after("--level hard", ["{small_slip}, review, {recovery}, n, w"])
      == "{west_slip} {losing_mark}\n"
    expect review_after("--level medium", [medium_win]) == "{west_slip}\n"
    expect review_after("--level medium", ["{medium_win}, again, {blunder}, undo"]) == """
      {west_slip}
      Move 3: south cost you 10 moves. The hint would have been east. {losing_mark}

      """
    expect review_after("--side friends", ["level hard", friends_hard_loss])
      == "Move 2: wait cost you 2 moves. The hint would have been Abe east. {losing_mark}\n"
  })
}

test "a review in practice marks nothing, and leaves out undone moves" with scenarios {
  with_game(() => {
    expect review_after("--level practice", ["{small_slip}, undo, undo, s, w"])
      == "Move 2: west cost you 12 moves. The hint would have been east.\n"
  })
}

test "of many slips, only the first past the spare moves is marked" with scenarios {
  var slips = ""
  for number in 1..=17 by 2 {
    slips.add("Move {number}: wait cost you 2 moves. The hint would have been Abe east.")
    slips.add(if number == 5 { " {losing_mark}\n" } else { "\n" })
  }

  with_game(() => {
    stages: List<Text> = ["wait{", wait".repeat(16)}", "review", "retry 17"]
    printed = printed_by("--park 6 --side friends --level easy", stages)
    expect printed[1].contains("SUNSET!") and printed[1].contains("You lose.")
    expect printed[2] == slips
    expect printed[3] == "Move 5 lost the game, so you can't retry a later move. Try retry 5.\n"
  })
}
