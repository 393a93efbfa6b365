// A park's positions as a graph, which can be walked forward or backward a turn at a time.
part proofs/graph

import ./park { Park, direction_between }
import ./rules { Move, Position, Side, leads_to }

const sulker_moves: List<Move> = [
  :step(:sulker, :north),
  :step(:sulker, :east),
  :step(:sulker, :south),
  :step(:sulker, :west),
]

const friend_moves: List<Move> = [
  :step(:abe, :north),
  :step(:abe, :east),
  :step(:abe, :south),
  :step(:abe, :west),
  :step(:bea, :north),
  :step(:bea, :east),
  :step(:bea, :south),
  :step(:bea, :west),
  :wait,
]

// Returns the moves that a side can try. Some of them may be refused.
pub fn moves_of(side: Side) -> [Move] {
  claim every move: Move {
    result.has(move) == match move {
      :step(person, _) => person.side == side
      :wait => side == :friends
    }
  }

  match side {
    :sulker => sulker_moves
    :friends => friend_moves
  }
}

pub fn successors(park: Park, position: Position) -> List<Position> {
  claim every next in result { leads_to(park, position, next) }
  claim every next: Position {
    if leads_to(park, position, next) { result.has(next) }
  }

  var found = List<Position>()
  for move in moves_of(position.turn) {
    if position.attempt(park, move) is :allowed(next) { found.push(next) }
  }

  found
}

pub fn predecessors(park: Park, position: Position) -> List<Position> {
  proved require position.fits(park)
  claim every earlier in result { earlier.fits(park) and leads_to(park, earlier, position) }
  claim every earlier: Position {
    if earlier.fits(park) and leads_to(park, earlier, position) { result.has(earlier) }
  }

  proof no_way_back_is_missed(park, position)
  var found = List<Position>()
  moves = moves_of(position.turn.other())
  for at, move in moves {
    invariant every tried in moves[..at] {
      if step_back(park, position, tried) is some(earlier) { found.has(earlier) }
    }

    if step_back(park, position, move) is some(earlier) {
      proof way_back_is_real(park, position, move, earlier)
      found.push(earlier)
    }
  }

  found
}

// Rewinds one turn, by a move that's made backward in time. The sulker can only go back to his
// footprint, so his direction says where the cloud came from.
fn step_back(park: Park, position: Position, move: Move) -> Position? {
  var earlier = Position { ..position, turn: position.turn.other() }
  if move is :step(person, direction) {
    if person.side == :friends and position.square_of(person) == position.cloud { return none }
    match person {
      :sulker => {
        earlier.sulker = position.footprint
        earlier.footprint = position.cloud
        earlier.cloud = try position.cloud.toward(direction)
      }
      :abe => earlier.abe = try position.abe.toward(direction)
      :bea => earlier.bea = try position.bea.toward(direction)
    }
  }

  if earlier.fits(park) and not earlier.is_hug() { earlier } else { none }
}

pub fn all_positions(park: Park) -> List<Position> {
  claim every position in result { position.fits(park) }
  claim every position: Position {
    if position.fits(park) { result.has(position) }
  }

  grass = park.grass()
  first_steps =
    pairs(grass, grass).filter(((cloud, footprint)) => footprint.distance_to(cloud) == 1)
  routes = pairs(first_steps, grass).filter(((step, sulker)) => sulker.distance_to(step.1) == 1)
  friend_places = pairs(grass, grass).filter(((abe, bea)) => abe != bea)
  choices = pairs(routes, pairs(friend_places, Side.all))
  prove every p: Position {
    if p.fits(park) {
      choices.has((((p.cloud, p.footprint), p.sulker), ((p.abe, p.bea), p.turn)))
    }
  } by {
    prove first_steps.has((p.cloud, p.footprint))
    prove routes.has(((p.cloud, p.footprint), p.sulker))
  }

  choices.map(((route, (friends, turn))) => {
    ((cloud, footprint), sulker) = route
    Position { sulker, footprint, cloud, abe: friends.0, bea: friends.1, turn }
  })
}

fn pairs<A: Plain + Equal, B: Plain + Equal>(firsts: [A], seconds: [B]) -> List<(A, B)> {
  claim every pair: (A, B) {
    result.has(pair) == (firsts.has(pair.0) and seconds.has(pair.1))
  }

  var found = List<(A, B)>()
  for i, first in firsts {
    for j, second in seconds {
      invariant every pair: (A, B) {
        found.has(pair)
          == ((firsts[..i].has(pair.0) and seconds.has(pair.1))
            or (first == pair.0 and seconds[..j].has(pair.1)))
      }

      found.push((first, second))
    }
  }

  found
}
