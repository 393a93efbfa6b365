// Starts a new game from a move of a finished one.
part of game

pub type RetryRefusal = not_over | no_such_move(last: Int) | already_lost(slip: Int)

// Returns the number if that move may be retried, and otherwise fails with a RetryRefusal.
pub fn Game.check_retry(self, wanted: Int?) -> Int {
  if not @is_over() { fail RetryRefusal.not_over }
  number = wanted else fail RetryRefusal.no_such_move(@moves_made())
  if number < 1 or number > @moves_made() { fail RetryRefusal.no_such_move(@moves_made()) }

  // Every game with a sunset has to be one that the player can win, and a retry is a new game.
  if @losing_move() is some(slip) and number > slip { fail RetryRefusal.already_lost(slip) }
  number
}

// Returns the number of the slip that the review marks.
fn Game.losing_move(self) -> Int? {
  if @winner() != @side.other() { return none }  // This spares a long practice game its review.
  (try @review()).first_where(slip => slip.lost_the_game)?.number
}

// Starts just before the move with that number, which has passed `check_retry`.
pub fn Game.retry_of(take finished: Game, number: Int) -> Game {
  Game { puzzle, side, level, history, .. } = take finished
  var earlier = history
  earlier.truncate(2 * number - 1)
  Game { puzzle, side, level, history: earlier, lifelines: level.lifelines, is_retry: true }
}
