// What `again`, `swap`, `next`, `park` and `level` start, and what they keep.
import server/scenarios
import ../main { with_game }
import ./answers { level_list, no_score }
import ./script { commands, printed_by, transcript }

test "a new game starts just as it would from the command line" with scenarios {
  set_time_limit(120s)
  with_game(() => {
    expect transcript("--park 6", ["e", "again"]).ends_with(transcript("--park 6", []))
    expect transcript("--park 6", ["e", "swap"])
      .ends_with(transcript("--park 6 --side friends", []))
    expect transcript("--side friends", ["park 4"])
      .ends_with(transcript("--park 4 --side friends", []))
    expect transcript("--park 6 --side friends", ["wait", "again", "next"])
      .ends_with(transcript("--park 7 --side friends", []))
    expect transcript("--park 6 --side friends", ["swap"]).ends_with(transcript("--park 6", []))
    expect transcript("--park 6", ["next"]).ends_with(transcript("--park 7", []))
    expect transcript("--park 18446744073709551615", ["next"]).ends_with(transcript("--park 0", []))
  })
}

test "play goes on in the new game, and nothing is left of the old one" with scenarios {
  set_time_limit(120s)
  (side, other_side, moves) = each(("sulker", "friends", "s, w"), ("friends", "sulker", "an, as"))
  (line, number, new_side) = each(
    ("again", 6, side),
    ("swap", 6, other_side),
    ("next", 7, side),
    ("park 6", 6, side),
    ("park 7", 7, side),
  )

  // The sulker's old game ends in a hug, and the friends' is still going.
  before = commands(moves)

  // In both parks, the sulker may step east, and so may Abe.
  after = commands("look, undo, hint, e, ae")
  with_game(() => {
    expect transcript("--park 6 --side {side}", before + [line] + after)
      == transcript("--park 6 --side {side}", before)
        + transcript("--park {number} --side {new_side}", after)
  })
}

test "level keeps the park and the side, and other new games keep the level" with scenarios {
  set_time_limit(120s)
  (line, arguments) = each(
    ("level easy", "--park 6 --side friends --level easy"),
    ("level practice", "--park 6 --side friends"),
    ("again", "--park 6 --side friends --level hard"),
    ("swap", "--park 6 --level hard"),
    ("next", "--park 7 --side friends --level hard"),
    ("park 3", "--park 3 --side friends --level hard"),
  )
  with_game(() => {
    expect transcript("--park 6 --side friends --level hard", ["ae", line, "undo", "look"])
      .ends_with(transcript(arguments, ["undo", "look"]))
  })
}

test "two levels start no game, and park 0 follows the last at the same level" with scenarios {
  set_time_limit(120s)
  with_game(() => {
    arguments = "--park 18446744073709551615 --side friends --level medium"
    printed = printed_by(arguments, ["level easy hard", "next", "score"])
    expect printed[1] == level_list
    expect printed[2].starts_with("Leave Me and My Cloud, park 0.")
    expect printed[2].contains("You're Abe and Bea.")
      and printed[2].contains("The level is medium.")
    expect printed[2].contains("\n17 moves until sunset, and 2 lifelines left.\nMove 1, par 15.")
    expect printed[3] == no_score
  })
}
