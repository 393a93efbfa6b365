// Starts a new game from a move of a finished one.
part of game

pub type RetryRefusal = not_over | no_such_move(last: Int)

// Returns the number if that move may be retried, and otherwise fails with a RetryRefusal.
pub fn Game.check_retry(self, wanted: Int?) -> Int {
  if not @is_over() { fail RetryRefusal.not_over }
  number = wanted else fail RetryRefusal.no_such_move(@moves_made())
  if number < 1 or number > @moves_made() { fail RetryRefusal.no_such_move(@moves_made()) }
  number
}

// Starts just before the move with that number, which has passed `check_retry`.
pub fn Game.retry_of(take finished: Game, number: Int) -> Game {
  Game { puzzle, side, level, history, .. } = take finished
  var earlier = history
  earlier.truncate(2 * number - 1)
  Game { puzzle, side, level, history: earlier, lifelines: level.lifelines, is_retry: true }
}
