// What hints and undos cost.
import server/scenarios
import ../main { with_game }
import ./answers { left_unfinished, none_left }
import ./script { printed_by }
import ../narrator

test "hints and undos spend lifelines, and a new game refills them" with scenarios {
  with_game(() => {
    stages = [
      "undo, look", "hint", "hint", "e", "undo", "hint", "again", "hint, e, hint", "look, hint",
    ]
    printed = printed_by("--park 6 --level medium", stages)
    start = printed[1].trim_prefix("{narrator.nothing_to_undo}\n")
    expect printed[0].ends_with(start) and start.contains("11 moves until sunset, and 2 lifelines")
    expect printed[2] == "Hint: go east. (e)\n11 moves until sunset, and 1 lifeline left.\n"
    expect printed[3] == printed[2]
    expect printed[4].contains("10 moves until sunset, and 1 lifeline left.")
    expect printed[5] == start.replace("2 lifelines", "0 lifelines")
    expect printed[6] == none_left
    expect printed[7] == "{left_unfinished} medium.\n{printed[0]}"
    last_hint = "Hint: go east. (e)\n10 moves until sunset, and 0 lifelines left.\n"
    expect printed[8].ends_with(last_hint) and printed[9].ends_with(last_hint)
  })
}

test "a repeated hint stays free after a move or an undo that didn't happen" with scenarios {
  with_game(() => {
    stages = ["hint", "undo, w, wait, hint", "e", "hint", "undo, wait, hint"]
    printed = printed_by("--park 6 --level medium", stages)
    expect printed[2].ends_with(printed[1])
    expect printed[4].starts_with("Hint:")
    expect printed[5] == "{none_left}You're too cross to stand still.\n{printed[4]}"
  })
}
