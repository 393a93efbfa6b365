// Everything that the game says.
import ./command
import ./game { Game, PlayRefusal, RetryRefusal, Slip }
import ./level { Level }
import ./picture
import ./rules { Move, Position, Refusal }
import ./score { Score }

pub const help = """
  The sulker wants to be left alone. Abe and Bea want to hug him.
    On his turn he has to take one step. On theirs, one steps or both wait.
    His cloud is always where he stood two moves earlier.
    The friends won't walk under it, though it may drift over them: (A).
    A friend can stand where the cloud goes next, and then hides the : mark.
    If he doubles back, he's under the cloud: (S).
    That shelters him only if no friend is on that square.
    Even then they can close his ways out, and he still has to step.
    It's a hug when he and a friend share a square: @.
    Stepping onto a friend is a hug, even under the cloud: (@).
    Par is how many moves the chase lasts if nobody slips.
    A game is perfect if it had no slip, hint or undo, and wasn't a retry.

  Practice has no winner. At any other level, the friends go home at sunset.
    They win with a hug by then, and otherwise the sulker wins.
    If you're the sulker, the sun sets after move par - 1 - spare.
    If you're the friends, it sets after move par + spare.
    So you win if your slips cost no more than your spare moves in all.
    You have 4 spare moves at easy, 2 at medium and none at hard.
    A move includes the computer's reply, and the result is final.
    A hint or an undo spends a lifeline: you have 5 at easy, 2 at medium and
    none at hard. Repeating a hint is free, and so is all help in practice.
    An undo gives back the move's daylight, but never a lifeline.
    Leaving a game for a new one is a loss, if you've moved or spent a lifeline.

  Once a game is over, you can retry it from just before any of its moves.
    The earlier moves stand, sunset stays put, and your lifelines are refilled.
    If you lost, you can retry the slip that lost the game, but no later move.
    A retry never counts in the score, even if you leave it halfway.
    Until a retry is over, review and retry speak of the game that it came from.
    Once it's over, they speak of the retry itself.
    again, swap, next, park and level forget the finished game.

  n, e, s, w    step as the sulker (or north, up and so on)
  a n, b w      step as Abe or Bea (or just an, bw)
  wait          keep both friends still
  hint          name a best move (or just h)
  undo          take back a move
  again, swap   start this park over, on the same side or the other
  next, park 7  go to the next park, or to any other
  level easy    start over at a level: practice, easy, medium or hard
  review        list your slips in a finished game
  retry 9       play a finished game again from its move 9, unscored
  score         show this run's wins and losses
  look          show the park again
  quit          go home
  """

pub const not_understood = "I didn't follow that. Type help for the commands."
pub const nothing_to_undo = "There's no move to take back."

pub table chase_refusal(reason: Refusal) -> Str {
  :already_hugged   => "The hug has been delivered."
  :wrong_side       => "That's the other side's move. The sulker types n, and a friend a n or b n."
  :sulker_must_step => "You're too cross to stand still."
  :fence            => "The fence is in the way."
  :tree             => "A tree is in the way."
  :cloud            => "The friends won't walk under the cloud."
  :other_friend     => "The other friend is standing there."
}

pub fn play_refusal(reason: PlayRefusal) -> Str {
  match reason {
    :chase(broken_rule) => chase_refusal(broken_rule)
    :result_is_final => "The game is over, and the result is final."
    :no_lifelines => "You have no lifelines left."
  }
}

pub fn retry_refusal(reason: RetryRefusal) -> Text {
  match reason {
    :not_over => "There's no retry until the game is over."
    :no_such_move(last) => "Type retry and the number of a move, from 1 to {last}."
    :already_lost(number) =>
      "Move {number} lost the game, so you can't retry a later move. Try retry {number}."
  }
}

pub fn opening(game: Game) -> Text {
  goal = match game.side {
    :sulker => """
      You're the sulker. Keep moving, and put off the hug for as long as you can.
      The friends won't walk under your cloud, which trails two moves behind you.
      """
    :friends => """
      You're Abe and Bea. Step one at a time, and hug the sulker as soon as you can.
      You won't walk under his cloud, which trails two moves behind him.
      """
  }

  """
    Leave Me and My Cloud, park {game.puzzle.seed}. Type help for the rules.
    {goal}
    The level is {game.level.name}.
    {levels()}
    {scene(game)}
    """
}

// Opens a new game, after saying that the one before it was lost by leaving it.
pub fn opening_after_forfeit(game: Game, lost_at: Level) -> Text {
  "You left that game unfinished, so it counts as a loss at {lost_at.name}.\n{opening(game)}"
}

pub fn retry_opening(game: Game) -> Text { "This is a retry, and it isn't scored.\n{scene(game)}" }

pub fn levels() -> Text {
  "To change the level, type level and one of: {Level.all.map(level => level.name).join(", ")}."
}

// Shows the park, and then the count or the result.
pub fn scene(game: Game) -> Text {
  caption = if game.is_over() { ending(game) } else { prompt(game) }
  "\n{picture.draw(game.park(), game.position())}\n{caption}"
}

// Tells of the move that was just played. `cost` is how many moves worse it was than the best.
pub fn after_move(game: Game, reply: Move?, cost: Int) -> Text {
  var story = ""
  if cost > 0 { story.add("That cost you {moves(cost)}.\n") }
  if reply is some(move) { story.add("{reply_sentence(move, game.position())}\n") }
  story + scene(game)
}

pub fn hint(game: Game, move: Move) -> Text {
  advice: Text = match move {
    :wait => "stand still, and let him take a step"
    :step(:sulker, way) => "go {way.name}"
    :step(:abe, way) => "send Abe {way.name}"
    :step(:bea, way) => "send Bea {way.name}"
  }

  "Hint: {advice}. ({command.spelling(move)}){allowance(game)}"
}

pub fn review(game: Game) -> Text {
  slips = game.review() else return "There's no review until the game is over."
  if slips.is_empty() { return "There are no slips to review." }
  slips.map(slip => review_line(slip)).join("\n")
}

pub fn review_during_retry(finished: Game) -> Text {
  "In the game that you're retrying:\n{review(finished)}"
}

fn review_line(slip: Slip) -> Text {
  what = "Move {slip.number}: {move_name(slip.played)} cost you {moves(slip.cost)}."
  mark = if slip.lost_the_game { " This slip lost the game." } else { "" }
  "{what} The hint would have been {move_name(slip.hint)}.{mark}"
}

fn move_name(move: Move) -> Text {
  match move {
    :wait => "wait"
    :step(:sulker, way) => way.name
    :step(:abe, way) => "Abe {way.name}"
    :step(:bea, way) => "Bea {way.name}"
  }
}

pub fn scoreboard(score: Score, current: Game) -> Text {
  var lines = List<Text>()
  for level in Level.all {
    if level == :practice { continue }
    wins = score.count(current, level, :win).with_noun("win", "wins")
    losses = score.count(current, level, :loss).with_noun("loss", "losses")
    lines.push("At {level.name}: {wins} and {losses}.")
  }

  lines.join("\n")
}

// Tells of the computer's turn, which led to the position `after`.
fn reply_sentence(move: Move, after: Position) -> Text {
  match move {
    :wait => "Abe and Bea wait, beaming."
    :step(:sulker, way) if after.sulker == after.cloud =>
      "The sulker doubles back {way.name}, under his cloud."
    :step(:sulker, way) => "The sulker trudges {way.name}."
    :step(:abe, way) => "Abe bounds {way.name}."
    :step(:bea, way) => "Bea skips {way.name}."
  }
}

fn prompt(game: Game) -> Text {
  question = match game.side {
    :sulker => "Which way? (n, e, s, w)"
    :friends => "Who steps where? (a n, b w, wait)"
  }

  "{outlook(game)}{allowance(game)}\nMove {game.moves_made() + 1}, par {game.par()}. {question}"
}

fn outlook(game: Game) -> Text {
  left = moves(game.moves_left())
  match (game.side, game.can_hug_in_time()) {
    (:sulker, true) => "\"A hug within {left}, we promise!\""
    (:sulker, false) => "You can last until sunset."
    (:friends, true) => "You can hug him in {left}, and no sooner."
    (:friends, false) => "The sulker can last until sunset."
  }
}

// Says on a new line what the player has left. In practice it says nothing.
fn allowance(game: Game) -> Text {
  (some(daylight), some(lifelines)) = (game.daylight(), game.lifelines) else return ""
  "\n{moves(daylight)} until sunset, and {Int(lifelines).with_noun("lifeline", "lifelines")} left."
}

fn ending(game: Game) -> Text {
  var story = "{finale(game.position())}\n"
  story.add("That took {moves(game.moves_made())}, and par is {game.par()}. {verdict(game)}\n")
  if game.winner() is some(winner) {
    story.add(if winner == game.side { "You win!\n" } else { "You lose.\n" })
  }

  // Only practice lets an ending be undone, and only the other levels have a score.
  choices = if game.level == :practice { "undo, review, retry" } else { "review, retry, score" }
  story.add("What now? ({choices}, again, swap, next, quit)")
  story
}

fn finale(last: Position) -> Text {
  if not last.is_hug() {
    return """
      SUNSET! Abe and Bea wave, and go home for supper.
      Alone at last, the sulker watches his cloud turn pink, and smiles.
      """
  }

  friend = if last.sulker == last.abe { "Abe" } else { "Bea" }
  match last.turn.other() {
    :sulker => "HUG! The sulker walks straight into {friend}'s arms."
    :friends => "HUG! {friend} throws both arms around the sulker."
  }
}

fn verdict(game: Game) -> Str {
  if game.is_retry and not game.has_slipped() { return "Well played, on a retry." }
  if game.was_helped and not game.has_slipped() { return "Well played, with a little help." }
  match (game.side, game.is_perfect()) {
    (:sulker, true) => "A perfect sulk! You almost feel better."
    (:sulker, false) if game.winner() == :sulker => "They gained on you, but not enough."
    (:sulker, false) => "You had more sulk left in you."
    (:friends, true) => "A perfect hug! He very nearly smiles."
    (:friends, false) if game.winner() == :sulker => "The hug will keep until tomorrow."
    (:friends, false) => "Damp, but delivered."
  }
}

fn moves(count: Int) -> Text { count.with_noun("move", "moves") }
