import random
import ./graph
import ./helpers { park_of, wandering_move }
import ./park { Direction }
import ./puzzle { Puzzle }
import ./rules { Side }

test "the opening says which side you play" {
  puzzle = Puzzle(6)
  expect opening(Game(puzzle, :sulker)).lines()[1].starts_with("You're the sulker.")
  expect opening(Game(puzzle, :friends)).lines()[1].starts_with("You're Abe and Bea.")
}

// Reads a hint's words as a player would, without the letters in parentheses.
fn move_advised(advice: Str) -> Move? {
  if advice == "stand still, and let him take a step" { return :wait }
  match advice.words().list() {
    ["go", way] => :step(:sulker, try Direction.from_name(way))
    ["send", "Abe", way] => :step(:abe, try Direction.from_name(way))
    ["send", "Bea", way] => :step(:bea, try Direction.from_name(way))
    else => none
  }
}

test "a hint's words and its letters both name the best move" {
  side = each(Side.all)
  var game = Game(Puzzle(6), side), rng = random.new(0), advised = Set<Move>()
  for _ in 0..600 {
    if game.is_over() {
      while game.undo() {}
    }

    best = game.best_move() else panic("the game isn't over")
    line = hint(game, best)
    (words, some(letters)) = line.cut_text(". (") else panic("a hint ends with what to type")
    expect move_advised(words.trim_prefix("Hint: ")) == best
    expect command.parse(letters.trim_suffix(")")) == :move(best)
    advised.add(best)
    _ = game.play(wandering_move(game, edit rng))
  }

  expect advised == Set.of(graph.moves_of(side))
}

test "help explains every mark that the legend doesn't" {
  lane = park_of(["...."])
  var marks = Set<Text>()
  for position in graph.all_positions(lane) {
    row = picture.draw(lane, position).lines()[1]

    // Abe stands for both friends.
    for column in 0..4 {
      marks.add(row[3 * column + 1..3 * column + 4].trim().replace("B", "A"))
    }
  }

  for mark in marks {
    if mark is not "S" | "A" | "(~)" | ":" | "." { expect help.contains(" {mark}") }
  }

  expect marks.size == 9
}
