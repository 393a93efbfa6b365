import random
import ./helpers { wandering_move }
import ./park { Square }
import ./picture
import ./rules { Position }

fn way_taken(from: Square, to: Square) -> Str {
  if to.row != from.row {
    return if to.row < from.row { "north" } else { "south" }
  }

  if to.column < from.column { "west" } else { "east" }
}

// Words the computer's turn from where everyone stood, and not from the move that it reported.
fn reply_seen(side: Side, before: Position, after: Position) -> Text {
  if side == :friends {
    way = way_taken(before.sulker, after.sulker)
    if after.sulker == before.footprint { return "The sulker doubles back {way}, under his cloud." }
    return "The sulker trudges {way}."
  }

  if after.abe != before.abe { return "Abe bounds {way_taken(before.abe, after.abe)}." }
  if after.bea != before.bea { return "Bea skips {way_taken(before.bea, after.bea)}." }
  "Abe and Bea wait, beaming."
}

fn check_caption(caption: Str, game: Game) {
  (made, left, par) = (game.moves_made(), game.moves_left(), game.par())
  if not game.is_over() {
    count: Text = if left == 1 { "1 move" } else { "{left} moves" }
    expect caption.starts_with(match game.side {
      :sulker => "\"A hug within {count}, we promise!\"\nMove {made + 1}, par {par}."
      :friends => "You can hug him in {count}, and no sooner.\nMove {made + 1}, par {par}."
    })

    return
  }

  hug = game.position()
  friend = if hug.bea == hug.sulker { "Bea" } else { "Abe" }
  expect caption.starts_with(match hug.turn {
    :friends => "HUG! The sulker walks straight into {friend}'s arms.\nThat took {made} move"
    :sulker => "HUG! {friend} throws both arms around the sulker.\nThat took {made} move"
  })

  expect caption.contains("par is {par}.")
  expect caption.contains("A perfect") == (made == par and not game.was_helped)
}

// Plays a move and checks all that's printed. Returns the words for the reply, if there was one.
fn play_and_check(edit session: Session, move: Move) -> Text? {
  (side, before) = (session.game.side, session.game.position())
  promised = session.game.moves_made() + session.game.moves_left()
  printed = session.play(move)
  finish = session.game.moves_made() + session.game.moves_left()
  cost = if side == :sulker { promised - finish } else { finish - promised }
  cost_line: Text = match cost {
    0 => ""
    1 => "That cost you 1 move.\n"
    else => "That cost you {cost} moves.\n"
  }

  after = session.game.position()
  reply: Text? = if after.turn == side { reply_seen(side, before, after) } else { none }
  (above, below) = printed.cut_text("\n{picture.draw(session.game.park(), after)}\n")
  expect above == if reply is some(words) { "{cost_line}{words}\n" } else { cost_line }
  check_caption(below else panic("the park is drawn"), session.game)
  reply
}

test "what's printed after a move is what happened" {
  side = each(Side.all)
  var rng = random.new(0), replies = Set<Text>()
  for seed in [u64(6), 18] {
    var session = Session(Puzzle(seed), side)
    for _ in 0..600 {
      if session.game.is_over() {
        while session.game.undo() {}
      }

      move = wandering_move(session.game, edit rng)
      if play_and_check(edit session, move) is some(reply) { replies.add(reply) }
    }
  }

  // Every reply came up: two kinds of step in four directions, and the friends' wait.
  expect replies.size == if side == :sulker { 9 } else { 8 }
}
