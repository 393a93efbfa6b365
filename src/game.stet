// One chase, between the player and the computer. The player goes first, and a move is the player's
// turn together with the computer's reply.
//
// A rule about every Game is claimed below the type, and one about a single call at the top of its
// function. Rules about whole games, such as that each can be won, are in proofs/game.stet.
part retry, review, proofs/game

import ./level { Level, lifelines_at, spare_moves_at }
import ./park { Park }
import ./puzzle { Puzzle }
import ./rules { Move, Position, Refusal, Side, leads_to }
import ./solver { Solution, hug_within }

// Why a move, a hint or an undo was refused: by a rule of the chase, or by one that a level adds.
pub type PlayRefusal = chase(Refusal) | result_is_final | no_lifelines

// The history has the start, and then the position after each turn.
pub type Game {
  pub readonly puzzle: Puzzle,
  pub readonly side: Side,
  pub readonly level: Level,
  history: List<Position>,
  pub readonly lifelines: u8?,  // Those that are left, or none in practice, which has no limit.
  has_hint: Bool = false,  // A hint has been given since the last move or undo.
  pub readonly was_helped: Bool = false,  // The player has had a hint, or taken a move back.
  pub readonly is_retry: Bool = false,  // It began from a move of a finished game.
}
  claim is_played_out(@puzzle.solution, @side, @history)
  claim @history.size % 2 == 1 or @history[@history.size - 1].is_hug()
  claim @history[0] == Position { ..@puzzle.start, turn: @side }
  // No move is played after sunset.
  claim if @level != :practice {
    @history.size / 2
      <= last_move(@level, @side, (@puzzle.solution.turns_left(@history[0]) + 1) / 2)
  }
  claim match @lifelines {
    none => @level == :practice
    some(left) => @level != :practice
      and left <= lifelines_at(@level)
      and @was_helped == (left < lifelines_at(@level))
  }
  // Nothing gives back a lifeline, or forgets that there was help.
  claim every method { (@lifelines else 0) <= ((old @lifelines) else 0) }
  claim every method {
    @level == old @level and @is_retry == old @is_retry and (@was_helped or not old @was_helped)
  }

pub fn Game.new(take puzzle: Puzzle, side: Side, level: Level = :practice) -> Game {
  claim identical(result.puzzle, old puzzle) and result.side == side and result.level == level
  claim result.moves_made() == 0
    and not result.is_over()
    and not result.was_helped
    and not result.has_hint
    and not result.is_retry

  // Both sides start on the puzzle's squares, and the player goes first.
  claim result.position() == Position { ..(old puzzle).start, turn: side }
  claim result.moves_left() == result.par()

  // With a par of ten or more, the sun can't have set before the first move.
  proof chase_outlasts_nine_moves(puzzle, side)
  start = Position { ..puzzle.start, turn: side }
  Game { puzzle, side, level, history: [start], lifelines: level.lifelines }
}

pub fn Game.park(self) -> Park { @puzzle.solution.park }
pub fn Game.position(self) -> Position { @history[@history.size - 1] }
pub fn Game.is_over(self) -> Bool { @position().is_hug() or @daylight() == 0 }
pub fn Game.moves_made(self) -> Int { @history.size / 2 }

// Returns the history's index for the position that a move was made in. Moves are numbered from 1,
// as the player sees them. Claims work this out for themselves, so that they check it.
fn Game.index_before(self, number: Int) -> Int {
  proved require 1 <= number <= @moves_made()

  2 * (number - 1)
}

fn Game.position_before(self, number: Int) -> Position {
  proved require 1 <= number <= @moves_made()

  @history[@index_before(number)]
}

// Returns the position after a move, including the computer's reply if there was one.
fn Game.position_after(self, number: Int) -> Position {
  proved require 1 <= number <= @moves_made()

  if number == @moves_made() { @position() } else { @position_before(number + 1) }
}

// Counts the moves to the hug if both sides play their best from here.
pub fn Game.moves_left(self) -> Int {
  claim result >= 0 and (result == 0) == @position().is_hug()

  // The friends can force a hug within that many moves, and not within fewer.
  claim hug_within(@park(), @position(), 2 * result)
  claim not hug_within(@park(), @position(), 2 * (result - 1))

  @moves_from(@position())
}

// Counts the moves of the whole chase if nobody slips.
pub fn Game.par(self) -> Int {
  // It's the exact count from the puzzle's start, whatever has been played since.
  spec start = Position { ..@puzzle.start, turn: @side }
  claim hug_within(@park(), start, 2 * result)
  claim not hug_within(@park(), start, 2 * (result - 1))
  claim result >= 10

  proof chase_outlasts_nine_moves(@puzzle, @side)
  @moves_from(@history[0])
}

fn Game.moves_from(self, position: Position) -> Int {
  proved require position.fits(@park())
  claim hug_within(@park(), position, 2 * result)
  claim not hug_within(@park(), position, 2 * (result - 1))

  spec turns = @puzzle.solution.turns_left(position)
  proof solver.more_time_never_hurts(@park(), turns, turns + 1)
  proof solver.more_time_never_hurts(@park(), turns - 2, turns - 1)
  @puzzle.solution.turns_left(position).ceil_div(2)
}

// Returns the move after which the sun sets, or none in practice.
pub fn Game.sunset(self) -> Int? {
  claim match result {
    none => @level == :practice
    some(last) => @level != :practice and last == last_move(@level, @side, @par())
  }

  spare = try @level.spare_moves
  match @side {
    :sulker => @par() - 1 - spare
    :friends => @par() + spare
  }
}

// Counts the moves until sunset.
pub fn Game.daylight(self) -> Int? { (try @sunset()) - @moves_made() }

// Says whether the friends can force a hug before they have to go home.
pub fn Game.can_hug_in_time(self) -> Bool {
  claim result
    == (@level == :practice
      or hug_within(@park(), @position(), 2 * (last_move(@level, @side, @par()) - @moves_made())))

  daylight = @daylight() else return true
  proof solver.more_time_never_hurts(@park(), 2 * min(@moves_left(), daylight), 2 * daylight)
  proof solver.more_time_never_hurts(@park(), 2 * daylight, 2 * max(@moves_left() - 1, daylight))
  @moves_left() <= daylight
}

// Returns none until the game is over. Nobody wins in practice.
pub fn Game.winner(self) -> Side? {
  claim (result == :friends) == (@level != :practice and @position().is_hug())
  claim (result == :sulker) == (@sunset() == @moves_made() and not @position().is_hug())

  if @level == :practice or not @is_over() { return none }
  if @position().is_hug() { :friends } else { :sulker }
}

// Says whether a slip still stands. The computer never gives back what one cost.
pub fn Game.has_slipped(self) -> Bool { @moves_made() + @moves_left() != @par() }

pub fn Game.is_perfect(self) -> Bool { not @has_slipped() and not @was_helped and not @is_retry }

// Returns the move that a hint would name, or none once the game is over. It spends no lifeline, so
// the player only sees it through `ask_for_hint`.
pub fn Game.best_move(self) -> Move? {
  claim (result is none) == @is_over()

  if @is_over() { none } else { @puzzle.solution.best_move(@position()) }
}

// Gives the player a hint for a lifeline, or repeats one for nothing. It may fail with a
// PlayRefusal.
pub fn Game.ask_for_hint(edit self) -> Move {
  claim fails == ((old self).is_over() or (old @lifelines == 0 and not old @has_hint))
  claim if fails or old @has_hint { identical(self, old self) }
  claim if succeeds { result == (old self).best_move() and @has_hint }
  claim if succeeds and not old @has_hint { has_paid(old self, self) }
  claim identical(@puzzle, old @puzzle) and @side == old @side and @history == old @history

  if @winner() is not none { fail PlayRefusal.result_is_final }
  move = @best_move() else fail PlayRefusal.chase(:already_hugged)
  if not @has_hint { @spend_lifeline() }
  @has_hint = true
  move
}

fn Game.spend_lifeline(edit self) {
  if @lifelines is some(left) {
    if left == 0 { fail PlayRefusal.no_lifelines }
    @lifelines = left - 1
  }

  @was_helped = true
}

// Makes the player's move and returns the computer's reply, or none if the move ended in a hug. It
// fails with a PlayRefusal if the game is over or the rules forbid the move.
pub fn Game.play(edit self, move: Move) -> Move? {
  // Only a forbidden move is refused, and it costs nothing. Any other is made as it was given.
  claim fails
    == ((old self).is_over() or (old self).position().attempt(@park(), move) is :refused(_))
  claim if fails { identical(self, old self) }
  claim if succeeds { @moves_made() == (old self).moves_made() + 1 }
  claim if succeeds {
    (old @history).is_prefix_of(@history)
      and (old self).position().attempt(@park(), move) == :allowed(@history[(old @history).size])
  }

  // The reply that's returned is the one that the computer made.
  claim if succeeds {
    match result {
      some(reply) => @history[@history.size - 2].attempt(@park(), reply) == :allowed(@position())
        and @history.size == (old @history).size + 2
      none => @position().is_hug() and @history.size == (old @history).size + 1
    }
  }

  claim identical(@puzzle, old @puzzle) and @side == old @side and @par() == (old self).par()
  claim @lifelines == old @lifelines and @was_helped == old @was_helped
  claim if succeeds { not @has_hint }

  // The computer never gives up a move, and nor does a player who follows the hint.
  claim if succeeds and @side == :sulker { @moves_left() <= (old self).moves_left() - 1 }
  claim if succeeds and @side == :friends { @moves_left() >= (old self).moves_left() - 1 }
  claim if move == (old self).best_move() {
    succeeds and @moves_left() == (old self).moves_left() - 1
  }

  if @winner() is not none { fail PlayRefusal.result_is_final }
  solution = @puzzle.solution
  before = @position()
  moved = match before.attempt(solution.park, move) {
    :allowed(next) => next
    :refused(reason) => fail PlayRefusal.chase(reason)
  }

  proof count_after_a_turn(solution, before, moved)
  @has_hint = false
  if moved.is_hug() {
    @history.push(moved)
    return none
  }

  reply = solution.best_move(moved)
  :allowed(answered) = moved.attempt(solution.park, reply) else panic("a best move is allowed")
  proof count_after_a_turn(solution, moved, answered)
  @history.extend([moved, answered])
  reply
}

// Takes back the last move for a lifeline, or returns false if none has been made. It may fail with
// a PlayRefusal.
pub fn Game.undo(edit self) -> Bool {
  claim fails
    == ((old self).winner() is not none or (old @lifelines == 0 and (old self).moves_made() > 0))
  claim if succeeds and result {
    has_paid(old self, self) and not @has_hint
  } else {
    identical(self, old self)
  }

  claim if succeeds { result == ((old self).moves_made() > 0) }
  claim if succeeds { @moves_made() == max((old self).moves_made() - 1, 0) }
  claim if succeeds {
    @history.is_prefix_of(old @history) and @position().turn == @side
  }

  claim identical(@puzzle, old @puzzle) and @side == old @side and @par() == (old self).par()

  if @winner() is not none { fail PlayRefusal.result_is_final }
  if @moves_made() == 0 { return false }
  @spend_lifeline()
  @has_hint = false
  @history.truncate(@index_before(@moves_made()) + 1)
  true
}

// The terms that the claims use. They're kept apart from the code above, which they check.

spec fn last_move(level: Level, side: Side, par: Int) -> Int {
  if side == :sulker { par - 1 - spare_moves_at(level) } else { par + spare_moves_at(level) }
}

// The sides took turns by the rules, and the computer made a best move on each of its turns.
spec fn is_played_out(solution: Solution, side: Side, history: [Position]) -> Bool {
  history.size > 0
    and every i, position in history {
      position.fits(solution.park) and (position.turn == side) == (i % 2 == 0)
    }
    and every i in 1..history.size {
      leads_to(solution.park, history[i - 1], history[i])
        and (i % 2 == 1
          or solution.turns_left(history[i]) == solution.turns_left(history[i - 1]) - 1)
    }
}

spec fn has_paid(before: Game, after: Game) -> Bool {
  after.was_helped
    and if before.lifelines is some(had) { after.lifelines is some(left) and left + 1 == had }
}
