import random
import ./graph

test "following the hints takes exactly par" {
  set_time_limit(120s)
  var game = Game(Puzzle(3), each(Side.all))
  while game.best_move() is some(move) {
    expect game.moves_made() + game.moves_left() == game.par()
    _ = game.play(move)
  }

  expect game.is_over() and game.moves_made() == game.par()
  expect game.play(:wait) fails :chase(:already_hugged)
}

test "a forbidden move changes nothing" {
  var game = Game(Puzzle(3), :sulker)
  expect game.play(:wait) fails :chase(:sulker_must_step)
  expect game.history == [game.puzzle.start]
}

test "the computer keeps its word against a player who wanders" {
  set_time_limit(120s)
  puzzle = Puzzle(each(u64(2), 18))
  var rng = random.new(0)
  for round in 0..40 {
    var game = Game(puzzle, Side.all[round % 2])
    while not game.is_over() and game.moves_made() < 100 {
      promised = game.moves_made() + game.moves_left()
      moves = graph.moves_of(game.side)
      _ = game.play(moves[rng.below(moves.size)]) catch _ { continue }
      finish = game.moves_made() + game.moves_left()
      expect if game.side == :sulker { finish <= promised } else { finish >= promised }
    }

    expect game.is_over() or game.side == :friends
    for now in 4..game.history.size {
      expect game.history[now].cloud == game.history[now - 4].sulker
    }
  }
}

test "undo retraces a whole game, even from the hug" {
  var game = Game(Puzzle(3), each(Side.all)), seen = List<Position>()
  while game.best_move() is some(move) {
    seen.push(game.position())
    _ = game.play(move)
  }

  for position in reverse seen { expect game.undo() and game.position() == position }
  expect not game.undo()
}
