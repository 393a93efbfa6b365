// What README.md and help tell a player.
import server/scenarios
import ../main { with_game }
import ../narrator
import ./script { last_scene, printed_by, transcript }
import ../command

const readme: [u8] = embed "../../README.md"

test "the README's first game runs exactly as shown" with scenarios {
  (_, some(rest)) = readme.utf8_lossy().cut_text("```text\n$ tmp/main ") else panic("it has a game")
  (arguments, some(shown)) =
    rest.cut_text("```").0.cut('\n') else panic("the game follows its command")
  var typed = List<Str>(), expected = ""
  for line in shown.lines() {
    if not line.is_empty() and command.parse(line) is not none {
      typed.push(line)
      expected.add("{narrator.not_understood}\n")
    } else {
      expected.add("{line}\n")
    }
  }

  expect typed == ["e", "w", "s", "quit"]
  with_game(() => {
    // The answer to each line of nonsense shows where the next command was typed.
    expect transcript(arguments, ["---", "e", "---", "w", "---", "s", "---", "quit"]) == expected
  })
}

test "doubling back onto a friend is a hug, as help and the README warn" with scenarios {
  with_game(() => {
    printed = printed_by("--park 41 --level medium", ["n, e", "w", "help"])
    expect last_scene(printed[1]).count(":") == 1  // Only the legend has one.
    expect printed[2].contains("(@)") and printed[2].contains("You lose.")
    for explanation in [printed[3], readme.utf8_lossy().replace("`", "")] {
      expect explanation.contains("shelters him only if no friend is on that square")
      expect explanation.contains("Stepping onto a friend is a hug, even under the cloud")
      expect explanation.contains(
        "A friend can stand where the cloud goes next, and then hides the :"
      )
      expect not explanation.contains("can't reach him")
    }
  })
}
