// Looks back over a game for the player's slips.
part of game

import ./graph

pub data Slip { number: Int, played: Move, cost: Int, hint: Move, lost_the_game: Bool }

// Lists the slips in order. Returns none until the game is over, so that it's no source of hints.
pub fn Game.review(self) -> List<Slip>? {
  if not @is_over() { return none }
  var slips = List<Slip>(), total = 0
  for earlier in 0..@moves_made() {
    number = earlier + 1
    cost = @cost_of(number)
    if cost == 0 { continue }
    slips.push(Slip {
      number,
      played: @move_played(number),
      cost,
      hint: @puzzle.solution.best_move(@position_after(earlier)),
      lost_the_game: @level.spare_moves is some(spare) and total <= spare < total + cost,
    })

    total += cost
  }

  slips
}

// Says how many moves worse than the best one a move was. The first has the number 1.
pub fn Game.cost_of(self, number: Int) -> Int {
  proved require 1 <= number <= @moves_made()

  at_best = @moves_from(@position_after(number - 1)) - 1
  (@moves_from(@position_after(number)) - at_best).abs()
}

fn Game.move_played(self, number: Int) -> Move {
  proved require 1 <= number <= @moves_made()

  (before, moved) = (@history[2 * number - 2], @history[2 * number - 1])
  graph.moves_of(@side).first_where(move => before.attempt(@park(), move) == :allowed(moved))
    else panic("every turn came from a move")
}

fn Game.position_after(self, moves: Int) -> Position {
  proved require 0 <= moves <= @moves_made()

  if moves == @moves_made() { @position() } else { @history[2 * moves] }
}
