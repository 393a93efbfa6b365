// Reads the player's lines, and prints the answer to each.
import io
import ./command
import ./narrator
import ./puzzle { Puzzle }
import ./session { Session }

// Answers each line, until the player quits or the input ends. A refusal must never end it.
pub fn converse(take session: Session) fails io.Error {
  Console.print(narrator.opening(session.game))
  var input = io.stdin()
  while input.read_line() is some(line) {
    wanted = command.parse(line.utf8_lossy()) else {
      Console.print(narrator.not_understood)
      continue
    }

    (side, level) = (session.game.side, session.game.level)
    answer: Text = match wanted {
      :move(move) => session.play(move)
      :hint => session.hint()
      :undo => session.undo()
      :again => session.begin(session.game.puzzle, side, level)
      :swap => session.begin(session.game.puzzle, side.other(), level)
      :next => session.begin(session.game.puzzle.next(), side, level)
      :park(seed) => session.begin(Puzzle(seed), side, level)
      :level(chosen) => session.begin(session.game.puzzle, side, chosen)
      :list_levels => narrator.levels()
      :review => session.review()
      :retry(number) => session.retry(number)
      :score => narrator.scoreboard(session.score, session.game)
      :look => narrator.scene(session.game)
      :help => narrator.help
      :quit => return
    }

    Console.print(answer)
  }
}
