// Starts a new game from a move of a finished one.
part of game

pub type RetryRefusal = not_over | no_such_move(last: Int) | already_lost(losing_move: Int)

// Returns the number if that move may be retried, and otherwise fails with a RetryRefusal.
pub fn Game.check_retry(self, wanted: Int?) -> Int {
  claim succeeds == (wanted is some(number) and may_retry(self, number))
  claim if succeeds { wanted == result }

  // The reason for a refusal is true, and so is its advice.
  claim (fails :not_over) == not @is_over()
  claim if fails :no_such_move(last) {
    last == @moves_made() and not (wanted is some(number) and 1 <= number <= last)
  }

  claim if fails :already_lost(losing_move) {
    wanted is some(number)
      and losing_move < number <= @moves_made()
      and may_retry(self, losing_move)
      and is_overspent(self, losing_move)
      and every later in losing_move + 1..=@moves_made() { not may_retry(self, later) }
  }

  if not @is_over() { fail RetryRefusal.not_over }
  number = wanted else fail RetryRefusal.no_such_move(@moves_made())
  if number < 1 or number > @moves_made() { fail RetryRefusal.no_such_move(@moves_made()) }

  // Every game with a sunset has to be winnable without a lifeline, and a retry is a new game.
  if @losing_move() is some(losing_move) and number > losing_move {
    fail RetryRefusal.already_lost(losing_move)
  }

  number
}

// Returns the number of the slip that the review marks.
fn Game.losing_move(self) -> Int? {
  proved require @is_over()
  claim every moves in 0..=@moves_made() {
    is_overspent(self, moves) == (result is some(losing_move) and losing_move <= moves)
  }

  proof if @level != :practice { slips_decide_the_winner(self) }
  prove every later in 0..=@moves_made() {
    every earlier in 0..=later { total_cost(self, earlier) <= total_cost(self, later) }
  } by {
    total_cost_never_falls(self, earlier, later)
  }

  if @winner() != @side.other() { return none }  // This spares a long practice game its review.
  (try @review()).first_where(slip => slip.lost_the_game)?.number
}

// Starts a new game just before the move with that number.
pub fn Game.retry_of(finished: Game, number: Int) -> Game {
  proved require may_retry(finished, number)

  // The earlier moves stand, and play goes on from the very position that the move was made in.
  claim result.history.is_prefix_of(finished.history) and result.moves_made() == number - 1
  claim result.position() == finished.history[2 * number - 2]
    and result.position().turn == finished.side
  claim result.is_retry and not result.is_over()

  claim identical(result.puzzle, finished.puzzle)
    and result.side == finished.side
    and result.level == finished.level
  claim result.par() == finished.par() and result.sunset() == finished.sunset()
  claim if finished.level != :practice {
    result.lifelines is some(left) and left == lifelines_at(finished.level)
  }

  claim not result.was_helped and not result.has_hint

  index = finished.index_before(number)

  // A move was made from there, so it's no hug. Without this step, the proof takes a long search.
  proof rules.every_turn_is_fair(
    finished.park(),
    finished.history[index],
    finished.history[index + 1],
  )
  Game {
    puzzle: finished.puzzle,
    side: finished.side,
    level: finished.level,
    history: copy finished.history[..index + 1],
    lifelines: finished.level.lifelines,
    is_retry: true,
  }
}

// The game is over, it had that move, and the slips before that move hadn't yet lost it. This is
// kept apart from `check_retry`, which it checks.
pub spec fn may_retry(game: Game, number: Int) -> Bool {
  game.is_over() and 1 <= number <= game.moves_made() and not is_overspent(game, number - 1)
}
