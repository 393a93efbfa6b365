// Leave Me and My Cloud: a sulker, his raincloud and two friends with a hug to deliver.
must not panic

import cli
import io
import ./command
import ./game { Game, may_retry }
import ./level { Level }
import ./narrator
import ./puzzle { Puzzle }
import ./rules { Move, Side }
import ./score { Finish, Score, is_loss_to_leave }

// A park that's picked at random has a short number, which is easy to pass on.
const random_park_count = 10_000

// Leave Me and My Cloud: dodge a hug, or deliver one. Type help in the game for the rules.
data Options {
  side: Side = :sulker,      // the side that you play
  park: u64?,                // the park's number, or else a random one
  level: Level = :practice,  // how hard it is to win; practice has no sunset
}

Options is cli.Cli { side as "--side", park as "--park N", level as "--level" }

fn main() -> u8 {
  options = cli.read<Options>("cloud") catch e { return cli.report(e) }
  seed = options.park else random_park_number()
  first = Game(Puzzle(seed), options.side, options.level)
  converse(first) catch e { return io.report(1, "cloud: {e}") }
  0
}

fn random_park_number() -> u64 {
  claim result < 10_000

  u64(Random.below(random_park_count))
}

// Answers each line, until the player quits or the input ends. A refusal must never end it.
fn converse(take game: Game) fails io.Error {
  Console.print(narrator.opening(game))
  var input = io.stdin(), score = Score()
  while input.read_line() is some(line) {
    wanted = command.parse(line.utf8_lossy()) else {
      Console.print(narrator.not_understood)
      continue
    }

    answer: Text = match wanted {
      :move(move) => play(edit game, move)
      :hint => hint(edit game)
      :undo => undo(edit game)
      :again => begin(edit game, edit score, game.puzzle, game.side, game.level)
      :swap => begin(edit game, edit score, game.puzzle, game.side.other(), game.level)
      :next => begin(edit game, edit score, game.puzzle.next(), game.side, game.level)
      :park(seed) => begin(edit game, edit score, Puzzle(seed), game.side, game.level)
      :level(level) => begin(edit game, edit score, game.puzzle, game.side, level)
      :list_levels => narrator.levels()
      :review => narrator.review(game)
      :retry(number) => retry(edit game, edit score, number)
      :score => narrator.scoreboard(score, game)
      :look => narrator.scene(game)
      :help => narrator.help
      :quit => return
    }

    Console.print(answer)
  }
}

fn begin(
  edit game: Game,
  edit score: Score,
  take puzzle: Puzzle,
  side: Side,
  level: Level,
) -> Text {
  // A new game leaves the score as it was, apart from one loss if the old game was under way.
  spec was_under_way = (old game).level != :practice
    and not (old game).is_retry
    and not (old game).is_over()
    and ((old game).moves_made() > 0 or (old game).lifelines != (old game).level.lifelines)
  claim every at: Level {
    score.count(game, at, :win) == (old score).count(old game, at, :win)
      and score.count(game, at, :loss) - (old score).count(old game, at, :loss)
        == if was_under_way and at == (old game).level { 1 } else { 0 }
  }

  claim not game.is_retry and game.moves_made() == 0

  notice: Text = if is_loss_to_leave(game) { "{narrator.forfeit(game.level)}\n" } else { "" }
  score.leave(game)
  game = Game(puzzle, side, level)
  notice + narrator.opening(game)
}

fn retry(edit game: Game, edit score: Score, wanted: Int?) -> Text {
  // Retrying never changes the score, and a refused retry changes nothing at all.
  claim every at: Level {
    every finish: Finish {
      score.count(game, at, finish) == (old score).count(old game, at, finish)
    }
  }

  claim if wanted is some(number) and may_retry(old game, number) {
    game.is_retry and game.moves_made() == number - 1
  } else {
    identical(game, old game) and identical(score, old score)
  }

  number = game.check_retry(wanted) catch reason { return narrator.retry_refusal(reason) }
  score.leave(game)
  game = Game.retry_of(game, number)
  narrator.retry_opening(game)
}

fn play(edit game: Game, move: Move) -> Text {
  reply = game.play(move) catch reason { return narrator.refusal(reason) }
  narrator.after_move(game, reply, game.cost_of(game.moves_made()))
}

fn hint(edit game: Game) -> Text {
  move = game.ask_for_hint() catch reason { return narrator.refusal(reason) }
  narrator.hint(game, move)
}

fn undo(edit game: Game) -> Text {
  was_undone = game.undo() catch reason { return narrator.refusal(reason) }
  if was_undone { narrator.scene(game) } else { narrator.nothing_to_undo }
}
