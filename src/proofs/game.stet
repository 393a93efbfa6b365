// Why the slips account for all the difference from par.
part of game

proof fn costs_add_up(game: Game, moves: Int) {
  require 0 <= moves <= game.moves_made()
  decreases moves

  spec now = min(2 * moves, game.history.size - 1)
  spec finish = moves + game.moves_from(game.history[now])
  claim total_cost(game, moves)
    == if game.side == :sulker { game.par() - finish } else { finish - game.par() }

  if moves > 0 {
    costs_add_up(game, moves - 1)
    computer_loses_no_turn(game, 2 * moves - 2, now)
  }
}

proof fn total_cost_never_falls(game: Game, earlier: Int, later: Int) {
  require 0 <= earlier <= later <= game.moves_made()
  decreases later
  claim total_cost(game, earlier) <= total_cost(game, later)

  if earlier < later { total_cost_never_falls(game, earlier, later - 1) }
}
