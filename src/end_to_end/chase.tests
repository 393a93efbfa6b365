// Steps, obstacles, slips and hugs.
import server/scenarios
import ../main { with_game }
import ./script { commands, transcript }

// This also holds a seed to its park, so that a number that's passed on keeps its meaning.
test "a sulker blunders into a hug, and takes it back" with scenarios {
  with_game(() => {
    expect transcript("--park 6", ["undo", "hint", "s", "w", "n", "hint", "undo"]) == """
      Leave Me and My Cloud, park 6. Type help for the rules.
      You're the sulker. Keep moving, and put off the hug for as long as you can.
      The friends won't walk under your cloud, which trails two moves behind you.
      The level is practice.
      To change the level, type level and one of: practice, easy, medium, hard.

      +---------------------+
      |###(~) : ### .  . ###|   S   the sulker
      | . ### S  .  .  .  . |  A B  Abe and Bea
      | A  .  .  .  .  .  . |  (~)  the cloud
      | .  B  .  .  . ### . |   :   where it goes next
      |### .  .  . ### .  . |  ###  a tree
      +---------------------+
      "A hug within 14 moves, we promise!"
      Move 1, par 14. Which way? (n, e, s, w)
      There's no move to take back.
      Hint: go east. (e)
      Abe bounds east.

      +---------------------+
      |### . (~)### .  . ###|   S   the sulker
      | . ### :  .  .  .  . |  A B  Abe and Bea
      | .  A  S  .  .  .  . |  (~)  the cloud
      | .  B  .  .  . ### . |   :   where it goes next
      |### .  .  . ### .  . |  ###  a tree
      +---------------------+
      "A hug within 13 moves, we promise!"
      Move 2, par 14. Which way? (n, e, s, w)
      That cost you 12 moves.

      +---------------------+
      |### .  . ### .  . ###|   S   the sulker
      | . ###(~) .  .  .  . |  A B  Abe and Bea
      | .  @  :  .  .  .  . |  (~)  the cloud
      | .  B  .  .  . ### . |   :   where it goes next
      |### .  .  . ### .  . |  ###  a tree
      +---------------------+
      HUG! The sulker walks straight into Abe's arms.
      That took 2 moves, and par is 14. You had more sulk left in you.
      What now? (undo, review, retry, again, swap, next, quit)
      The hug has been delivered.
      The hug has been delivered.

      +---------------------+
      |### . (~)### .  . ###|   S   the sulker
      | . ### :  .  .  .  . |  A B  Abe and Bea
      | .  A  S  .  .  .  . |  (~)  the cloud
      | .  B  .  .  . ### . |   :   where it goes next
      |### .  .  . ### .  . |  ###  a tree
      +---------------------+
      "A hug within 13 moves, we promise!"
      Move 2, par 14. Which way? (n, e, s, w)

      """
  })
}

test "friends who slip once finish that many moves over par" with scenarios {
  with_game(() => {
    printed = transcript(
      "--park 6 --side friends",
      commands("an, as, ae, ae, ae, ae, ae, bn, be, be, an, aw, aw, aw, an"),
    )
    expect printed.count("That cost you") == 1 and printed.contains("That cost you 2 moves.")
    expect printed.contains("The sulker doubles back north, under his cloud.")
    expect printed.contains("That took 15 moves, and par is 13. Damp, but delivered.")
  })
}

test "each obstacle is named" with scenarios {
  with_game(() => {
    expect transcript("--park 4 --side friends", ["a n", "a e"])
      .ends_with("The fence is in the way.\nThe friends won't walk under the cloud.\n")
    expect transcript("--park 5 --side friends", ["a s"])
      .ends_with("The other friend is standing there.\n")
    expect transcript("--park 6", ["w"]).ends_with("A tree is in the way.\n")
  })
}
