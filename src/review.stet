// Looks back over a game for the player's slips.
part of game

import ./graph

// A move of the player's that was worse than the best one, by `cost` moves.
pub data Slip { number: Int, played: Move, cost: Int, hint: Move, lost_the_game: Bool }

// Lists the slips in order. Returns none until the game is over, so that it's no source of hints.
pub fn Game.review(self) -> List<Slip>? {
  claim (result is none) == not @is_over()
  claim if result is some(slips) { lists_slips(self, slips, @moves_made()) }

  if not @is_over() { return none }
  var slips = List<Slip>(), total = 0
  for earlier in 0..@moves_made() {
    invariant total == total_cost(self, earlier)
    invariant lists_slips(self, slips, earlier)

    number = earlier + 1
    proof costs_add_up(self, number)
    cost = @cost_of(number)
    if cost == 0 { continue }
    slips.push(Slip {
      number,
      played: @move_played(number),
      cost,
      hint: @puzzle.solution.best_move(@position_before(number)),
      lost_the_game: @level.spare_moves is some(spare) and total <= spare < total + cost,
    })

    total += cost
  }

  slips
}

// Says how many moves worse than the best one a move was. The first has the number 1.
pub fn Game.cost_of(self, number: Int) -> Int {
  proved require 1 <= number <= @moves_made()

  at_best = @moves_from(@position_before(number)) - 1
  (@moves_from(@position_after(number)) - at_best).abs()
}

fn Game.move_played(self, number: Int) -> Move {
  proved require 1 <= number <= @moves_made()

  index = @index_before(number)
  (before, moved) = (@history[index], @history[index + 1])
  graph.moves_of(@side).first_where(move => before.attempt(@park(), move) == :allowed(moved))
    else panic("every turn came from a move")
}

// The terms that the claims use. They're kept apart from the code above, which they check.

// The list has just the slips among that many moves, in order, with the right costs and marks.
spec fn lists_slips(game: Game, slips: [Slip], moves: Int) -> Bool {
  require 0 <= moves <= game.moves_made()

  slips.sum(slip => slip.cost) == total_cost(game, moves)
    and every i in 1..slips.size { slips[i - 1].number < slips[i].number }
    and every slip in slips {
      1 <= slip.number <= moves
        and slip.cost == game.cost_of(slip.number)
        and slip.cost > 0
        and names_the_moves(game, slip)
        and slip.lost_the_game
          == (is_overspent(game, slip.number) and not is_overspent(game, slip.number - 1))
    }
    and slips.count(slip => slip.lost_the_game) == if is_overspent(game, moves) { 1 } else { 0 }
}

// The slip has the move that was made, and the one that a hint would have named.
spec fn names_the_moves(game: Game, slip: Slip) -> Bool {
  require 1 <= slip.number <= game.moves_made()

  before = game.history[2 * slip.number - 2]
  before.attempt(game.park(), slip.played) == :allowed(game.history[2 * slip.number - 1])
    and slip.hint == game.puzzle.solution.best_move(before)
}

// Adds up the costs of the first so many moves.
spec fn total_cost(game: Game, moves: Int) -> Int {
  require 0 <= moves <= game.moves_made()
  decreases moves

  if moves == 0 { 0 } else { total_cost(game, moves - 1) + game.cost_of(moves) }
}

spec fn is_overspent(game: Game, moves: Int) -> Bool {
  require 0 <= moves <= game.moves_made()

  game.level != :practice and total_cost(game, moves) > spare_moves_at(game.level)
}
