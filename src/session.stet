// One run of the program: the current game, the one behind a retry, and the score. Each command
// that may change them is a method, which returns the narrator's answer.
import ./game { Game, may_retry }
import ./level { Level }
import ./narrator
import ./puzzle { Puzzle }
import ./rules { Move, Side }
import ./score { Finish, Score, is_loss_to_leave }

// What's remembered from one line to the next.
pub type Session {
  pub readonly game: Game,
  origin: Game? = none,  // The game that a retry came from. It stays, in case the ending is undone.
  pub readonly score: Score,
}
  // Every retry has a finished game behind it, and an ordinary game has none.
  claim (@origin is not none) == @game.is_retry
  claim if @origin is some(finished) { finished.is_over() }

pub fn Session.new(take puzzle: Puzzle, side: Side, level: Level = :practice) -> Session {
  Session { game: Game(puzzle, side, level), score: Score() }
}

pub fn Session.play(edit self, move: Move) -> Text {
  claim changes_only_the_game(old self, self)

  reply = @game.play(move) catch reason { return narrator.play_refusal(reason) }
  narrator.after_move(@game, reply, @game.cost_of(@game.moves_made()))
}

pub fn Session.hint(edit self) -> Text {
  claim changes_only_the_game(old self, self)

  move = @game.ask_for_hint() catch reason { return narrator.play_refusal(reason) }
  narrator.hint(@game, move)
}

pub fn Session.undo(edit self) -> Text {
  claim changes_only_the_game(old self, self)

  was_undone = @game.undo() catch reason { return narrator.play_refusal(reason) }
  if was_undone { narrator.scene(@game) } else { narrator.nothing_to_undo }
}

pub fn Session.begin(edit self, take puzzle: Puzzle, side: Side, level: Level) -> Text {
  // A new game leaves the score as it was, apart from one loss if the old game was under way.
  spec left = old @game
  spec was_under_way = left.level != :practice
    and not left.is_retry
    and not left.is_over()
    and (left.moves_made() > 0 or left.lifelines != left.level.lifelines)
  claim every at: Level {
    @score.count(@game, at, :win) == (old @score).count(left, at, :win)
      and @score.count(@game, at, :loss) - (old @score).count(left, at, :loss)
        == if was_under_way and at == left.level { 1 } else { 0 }
  }

  claim not @game.is_retry and @game.moves_made() == 0

  forfeited: Level? = if is_loss_to_leave(@game) { @game.level } else { none }
  @score.leave(@game)
  @game = Game(puzzle, side, level)
  @origin = none
  if forfeited is some(at) {
    narrator.opening_after_forfeit(@game, at)
  } else {
    narrator.opening(@game)
  }
}

pub fn Session.review(self) -> Text {
  finished = @game_being_retried() else return narrator.review(@game)
  narrator.review_during_retry(finished)
}

pub fn Session.retry(edit self, wanted: Int?) -> Text {
  // Retrying never changes the score, and a refused retry changes nothing at all.
  claim every at: Level {
    every finish: Finish {
      @score.count(@game, at, finish) == (old @score).count(old @game, at, finish)
    }
  }

  claim if wanted is some(number) and may_retry((old self).subject(), number) {
    @game.is_retry
      and @game.moves_made() == number - 1
      and identical(@game, Game.retry_of((old self).subject(), number))
  } else {
    identical(self, old self)
  }

  // No number loses the finished game: there's just the same one to review and retry afterward.
  claim identical(@subject(), (old self).subject())

  number = @subject().check_retry(wanted) catch reason { return narrator.retry_refusal(reason) }
  retried = Game.retry_of(@subject(), number)
  left = replace(edit @game, retried)
  @score.leave(left)

  // The new retry came from the game that was left only if that one was over. Otherwise that was an
  // unfinished retry, and the new one shares its origin, so that a mistyped number loses nothing.
  if left.is_over() { @origin = left }
  narrator.retry_opening(@game)
}

// Returns the game that `review` and `retry` speak of.
fn Session.subject(self) -> read Game {
  claim if @game.is_retry and not @game.is_over() {
    @origin is some(finished) and identical(result, finished) and result.is_over()
  } else {
    identical(result, @game)
  }

  @game_being_retried() else @game
}

// Returns the game behind an unfinished retry, or none at any other time.
fn Session.game_being_retried(self) -> read Game? {
  if @game.is_over() { none } else { @origin }
}

// The game behind a retry is left alone, and so is the record of earlier games.
spec fn changes_only_the_game(before: Session, after: Session) -> Bool {
  identical(after.origin, before.origin) and identical(after.score, before.score)
}
