// The player's wins and losses in this run.
import ./game { Game }
import ./level { Level }

pub type Finish = win | loss

// A game is recorded only as it's left, so that it can't count twice.
pub type Score { earlier: List<(Level, Finish)> }

pub fn Score.new() -> Score { Score { earlier: [] } }

pub fn Score.leave(edit self, game: Game) {
  finish: Finish? = if is_loss_to_leave(game) { :loss } else { finish_of(game) }
  if finish is some(known) { @earlier.push((game.level, known)) }
}

// Counts the games that finished that way at that level, including the current one.
pub fn Score.count(self, current: Game, level: Level, finish: Finish) -> Int {
  // However a retry goes, it adds nothing.
  claim if current.is_retry { result == @earlier.count(each => each == (level, finish)) }

  earlier = @earlier.count(each => each == (level, finish))
  if current.level == level and finish_of(current) == finish { earlier + 1 } else { earlier }
}

pub fn is_loss_to_leave(game: Game) -> Bool {
  is_scored(game) and not game.is_over() and (game.moves_made() > 0 or game.was_helped)
}

fn is_scored(game: Game) -> Bool { game.level != :practice and not game.is_retry }

fn finish_of(game: Game) -> Finish? {
  if not is_scored(game) { return none }
  winner = try game.winner()
  if winner == game.side { :win } else { :loss }
}
