import random
import ./game { Game }
import ./graph
import ./park { Direction, Park, Square }
import ./rules { Move, Position }

// Makes a park from a drawing of its northwest corner, in which a period is grass. All the rest is
// trees.
pub fn park_of(rows: [Str]) -> Park {
  var drawn = Park { trees: [[true; park.width]; park.height] }
  for row, line in rows {
    for column, symbol in line.bytes { drawn.trees[row][column] = symbol != '.' }
  }

  drawn
}

// The sulker has just walked two steps east from the northwest corner, and it's his turn.
pub fn heading_east(abe: Square, bea: Square) -> Position {
  Position {
    cloud: Square(0, 0),
    footprint: Square(1, 0),
    sulker: Square(2, 0),
    abe,
    bea,
    turn: :sulker,
  }
}

// Mostly follows the hint, so that the chase lasts, and sometimes makes any allowed move, so that
// it goes somewhere new.
pub fn wandering_move(game: Game, edit rng: random.Rng) -> Move {
  allowed = graph.moves_of(game.side)
    .filter(move => game.position().attempt(game.park(), move) is :allowed(_))
  move = if rng.below(4) == 0 { rng.choice(allowed) } else { game.best_move() }
  move else panic("the game isn't over")
}
