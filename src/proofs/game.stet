// The proved rules about whole games, each of which is `pub`, and then the lemmas behind the game's
// proofs. The program runs nothing in this file.
part of game

// The cloud is always exactly where the sulker stood two moves, or four turns, earlier.
pub proof fn cloud_is_two_moves_behind(game: Game, now: Int) {
  require 4 <= now < game.history.size
  claim game.history[now].cloud == game.history[now - 4].sulker

  rules.every_turn_is_fair(game.park(), game.history[now - 4], game.history[now - 3])
  rules.every_turn_is_fair(game.park(), game.history[now - 3], game.history[now - 2])
  rules.every_turn_is_fair(game.park(), game.history[now - 2], game.history[now - 1])
  rules.every_turn_is_fair(game.park(), game.history[now - 1], game.history[now])
}

// Until he has made two moves, it follows the two steps that he took before the game began.
pub proof fn cloud_first_follows_the_start(game: Game, now: Int) {
  require 0 <= now < game.history.size and now < 4

  spec start = game.puzzle.start
  spec his_moves = if game.side == :sulker { (now + 1) / 2 } else { now / 2 }
  claim game.history[now].cloud == [start.cloud, start.footprint, start.sulker][his_moves]

  if now >= 1 {
    rules.every_turn_is_fair(game.park(), game.history[0], game.history[1])
  }

  if now >= 2 {
    rules.every_turn_is_fair(game.park(), game.history[1], game.history[2])
  }

  if now >= 3 {
    rules.every_turn_is_fair(game.park(), game.history[2], game.history[3])
  }
}

// Take the count that was shown after any earlier move. The computer's friends never finish later
// than it said, and the computer's sulker is never hugged sooner.
pub proof fn computer_keeps_its_word(game: Game, move: Int) {
  require 0 <= 2 * move < game.history.size

  spec promised = move + game.moves_from(game.history[2 * move])
  spec finish = game.moves_made() + game.moves_left()
  claim if game.side == :sulker { finish <= promised } else { finish >= promised }

  computer_loses_no_turn(game, 2 * move, game.history.size - 1)
}

// The player wins exactly when the slips that stand cost no more than the spare moves.
pub proof fn slips_decide_the_winner(game: Game) {
  require game.level != :practice, game.is_over()
  claim game.winner()
    == if is_overspent(game, game.moves_made()) { game.side.other() } else { game.side }

  costs_add_up(game, game.moves_made())
}

// A game is perfect exactly when it had no slip, hint or undo, and wasn't a retry.
pub proof fn perfect_means_no_slip_and_no_help(game: Game) {
  claim game.is_perfect()
    == (total_cost(game, game.moves_made()) == 0 and not game.was_helped and not game.is_retry)

  costs_add_up(game, game.moves_made())
}

// Every game with a sunset can be won without a lifeline. This is only here for its claims.
pub fn can_be_won(take puzzle: Puzzle, side: Side, level: Level) -> Bool {
  proved require level != :practice
  claim terminates
  claim succeeds and result

  var game = Game(puzzle, side, level)
  play_best_to_the_end(edit game)
  game.winner() == side and game.lifelines == level.lifelines
}

// Every retry with a sunset can be won without a lifeline. This is only here for its claims.
pub fn retry_can_be_won(finished: Game, number: Int) -> Bool {
  proved require finished.level != :practice
  claim terminates
  claim if may_retry(finished, number) { succeeds and result }

  _ = finished.check_retry(number)
  proof costs_add_up(finished, number - 1)
  var game = Game.retry_of(finished, number)
  play_best_to_the_end(edit game)
  game.winner() == game.side and game.lifelines == game.level.lifelines
}

// The rest are the lemmas and their helpers.

// A player who makes only best moves neither hastens nor delays the hug, and spends no lifeline.
fn play_best_to_the_end(edit game: Game) {
  spec start = old game
  claim terminates
  claim succeeds and game.is_over() and is_on_course(start, game)

  while game.best_move() is some(best) {
    // A best move takes exactly one move off the count.
    invariant is_on_course(start, game)
    decreases game.moves_left()

    _ = game.play(best)
  }
}

spec fn is_on_course(start: Game, now: Game) -> Bool {
  now.side == start.side
    and now.level == start.level
    and now.par() == start.par()
    and now.lifelines == start.lifelines
    and now.moves_made() + now.moves_left() == start.moves_made() + start.moves_left()
}

// From any turn to a later one, the time of the hug only ever shifts in the computer's favor.
proof fn computer_loses_no_turn(game: Game, from: Int, to: Int) {
  require 0 <= from <= to < game.history.size
  decreases to

  spec solution = game.puzzle.solution
  spec promised = from + solution.turns_left(game.history[from])
  spec finish = to + solution.turns_left(game.history[to])
  claim if game.side == :sulker { finish <= promised } else { finish >= promised }

  if from < to {
    computer_loses_no_turn(game, from, to - 1)
    (before, after) = (game.history[to - 1], game.history[to])
    solver.no_move_is_better(
      solution.park,
      before,
      solution.turns_left(before),
      after,
      solution.turns_left(after),
    )
  }
}

// The slips account for all the difference from par.
proof fn costs_add_up(game: Game, moves: Int) {
  require 0 <= moves <= game.moves_made()
  decreases moves

  spec now = min(2 * moves, game.history.size - 1)
  spec finish = moves + game.moves_from(game.history[now])
  claim total_cost(game, moves)
    == if game.side == :sulker { game.par() - finish } else { finish - game.par() }

  if moves > 0 {
    costs_add_up(game, moves - 1)
    computer_loses_no_turn(game, 2 * moves - 2, now)
  }
}

proof fn total_cost_never_falls(game: Game, earlier: Int, later: Int) {
  require 0 <= earlier <= later <= game.moves_made()
  decreases later
  claim total_cost(game, earlier) <= total_cost(game, later)

  if earlier < later { total_cost_never_falls(game, earlier, later - 1) }
}

// A Puzzle claims that the hug can't be forced in nine moves, whoever goes first. A move is two
// turns, so the exact count from its start is more than 18 turns, and par is at least ten.
proof fn chase_outlasts_nine_moves(puzzle: Puzzle, side: Side) {
  spec nine_moves = 2 * 9
  spec turns = puzzle.solution.turns_left(Position { ..puzzle.start, turn: side })
  claim turns > nine_moves

  solver.more_time_never_hurts(puzzle.solution.park, min(turns, nine_moves), nine_moves)
}

// What one turn does to the count. No move beats the best one, which takes exactly one turn off it.
proof fn count_after_a_turn(solution: Solution, before: Position, after: Position) {
  require before.fits(solution.park), leads_to(solution.park, before, after)

  spec at_best = solution.turns_left(before) - 1
  claim after.fits(solution.park) and after.turn != before.turn
  claim if before.turn == :sulker {
    solution.turns_left(after) <= at_best
  } else {
    solution.turns_left(after) >= at_best
  }

  claim if solver.hug_takes(solution.park, after, at_best) { solution.turns_left(after) == at_best }

  solver.no_move_is_better(solution.park, before, at_best + 1, after, solution.turns_left(after))
  solver.count_is_unique(solution.park, after, solution.turns_left(after), at_best)
}
