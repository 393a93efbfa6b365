// Leave Me and My Cloud: a sulker, his raincloud and two friends with a hug to deliver.
must not panic

import cli
import io
import ./command
import ./game { Game, may_retry }
import ./level { Level }
import ./narrator
import ./puzzle { Puzzle }
import ./rules { Move, Side }
import ./score { Finish, Score, is_loss_to_leave }

// A park that's picked at random has a short number, which is easy to pass on.
const random_park_count = 10_000

// Leave Me and My Cloud: dodge a hug, or deliver one. Type help in the game for the rules.
data Options {
  side: Side = :sulker,      // the side that you play
  park: u64?,                // the park's number, or else a random one
  level: Level = :practice,  // how hard it is to win; practice has no sunset
}

Options is cli.Cli { side as "--side", park as "--park N", level as "--level" }

// What's remembered from one line to the next.
type Session {
  game: Game,
  origin: Game? = none,  // The game that a retry came from. It stays, in case the ending is undone.
  score: Score,
}
  // Every retry has a finished game behind it, and an ordinary game has none.
  claim (@origin is not none) == @game.is_retry
  claim if @origin is some(finished) { finished.is_over() }

// Returns the game that `review` and `retry` speak of.
fn Session.subject(self) -> read Game {
  claim if @game.is_retry and not @game.is_over() {
    @origin is some(finished) and identical(result, finished) and result.is_over()
  } else {
    identical(result, @game)
  }

  if @origin is some(finished) and not @game.is_over() { finished } else { @game }
}

fn main() -> u8 {
  options = cli.read<Options>("cloud") catch e { return cli.report(e) }
  seed = options.park else random_park_number()
  first = Game(Puzzle(seed), options.side, options.level)
  converse(Session { game: first, score: Score() }) catch e { return io.report(1, "cloud: {e}") }
  0
}

fn random_park_number() -> u64 {
  claim result < 10_000

  u64(Random.below(random_park_count))
}

// Answers each line, until the player quits or the input ends. A refusal must never end it.
fn converse(take session: Session) fails io.Error {
  Console.print(narrator.opening(session.game))
  var input = io.stdin()
  while input.read_line() is some(line) {
    wanted = command.parse(line.utf8_lossy()) else {
      Console.print(narrator.not_understood)
      continue
    }

    (side, level) = (session.game.side, session.game.level)
    answer: Text = match wanted {
      :move(move) => play(edit session.game, move)
      :hint => hint(edit session.game)
      :undo => undo(edit session.game)
      :again => session.begin(session.game.puzzle, side, level)
      :swap => session.begin(session.game.puzzle, side.other(), level)
      :next => session.begin(session.game.puzzle.next(), side, level)
      :park(seed) => session.begin(Puzzle(seed), side, level)
      :level(chosen) => session.begin(session.game.puzzle, side, chosen)
      :list_levels => narrator.levels()
      :review => session.review()
      :retry(number) => session.retry(number)
      :score => narrator.scoreboard(session.score, session.game)
      :look => narrator.scene(session.game)
      :help => narrator.help
      :quit => return
    }

    Console.print(answer)
  }
}

fn Session.begin(edit self, take puzzle: Puzzle, side: Side, level: Level) -> Text {
  // A new game leaves the score as it was, apart from one loss if the old game was under way.
  spec left = old @game
  spec was_under_way = left.level != :practice
    and not left.is_retry
    and not left.is_over()
    and (left.moves_made() > 0 or left.lifelines != left.level.lifelines)
  claim every at: Level {
    @score.count(@game, at, :win) == (old @score).count(left, at, :win)
      and @score.count(@game, at, :loss) - (old @score).count(left, at, :loss)
        == if was_under_way and at == left.level { 1 } else { 0 }
  }

  claim not @game.is_retry and @game.moves_made() == 0

  notice: Text = if is_loss_to_leave(@game) { "{narrator.forfeit(@game.level)}\n" } else { "" }
  @score.leave(@game)
  @game = Game(puzzle, side, level)
  @origin = none
  notice + narrator.opening(@game)
}

fn Session.review(self) -> Text {
  review = narrator.review(@subject())
  if @game.is_retry and not @game.is_over() {
    "{narrator.origin_heading}\n{review}"
  } else {
    review
  }
}

fn Session.retry(edit self, wanted: Int?) -> Text {
  // Retrying never changes the score, and a refused retry changes nothing at all.
  claim every at: Level {
    every finish: Finish {
      @score.count(@game, at, finish) == (old @score).count(old @game, at, finish)
    }
  }

  claim if wanted is some(number) and may_retry((old self).subject(), number) {
    @game.is_retry
      and @game.moves_made() == number - 1
      and identical(@game, Game.retry_of((old self).subject(), number))
  } else {
    identical(self, old self)
  }

  // No number loses the finished game: there's just the same one to review and retry afterward.
  claim identical(@subject(), (old self).subject())

  number = @subject().check_retry(wanted) catch reason { return narrator.retry_refusal(reason) }
  retried = Game.retry_of(@subject(), number)
  left = replace(edit @game, retried)
  @score.leave(left)
  if left.is_over() { @origin = left }
  narrator.retry_opening(@game)
}

fn play(edit game: Game, move: Move) -> Text {
  reply = game.play(move) catch reason { return narrator.refusal(reason) }
  narrator.after_move(game, reply, game.cost_of(game.moves_made()))
}

fn hint(edit game: Game) -> Text {
  move = game.ask_for_hint() catch reason { return narrator.refusal(reason) }
  narrator.hint(game, move)
}

fn undo(edit game: Game) -> Text {
  was_undone = game.undo() catch reason { return narrator.refusal(reason) }
  if was_undone { narrator.scene(game) } else { narrator.nothing_to_undo }
}
