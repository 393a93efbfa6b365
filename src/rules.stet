// The rules of the chase: where everyone stands, and who may step where.
import ./park { Direction, Park, Square, is_one_step }

pub type Side = sulker | friends

pub fn Side.other(self) -> Side {
  if self == :sulker { :friends } else { :sulker }
}

pub table Person | side: Side {
  sulker         | :sulker
  abe            | :friends
  bea            | :friends
}

pub type Move = step(Person, Direction) | wait

pub data Position {
  sulker: Square,
  footprint: Square,  // Where the sulker stood one move earlier, and where the cloud goes next.
  cloud: Square,
  abe: Square,
  bea: Square,
  turn: Side,
}

pub type Refusal =
  | already_hugged
  | wrong_side
  | sulker_must_step
  | fence
  | tree
  | cloud
  | other_friend

pub type Outcome = allowed(Position) | refused(Refusal)

pub fn Position.is_hug(self) -> Bool { @sulker == @abe or @sulker == @bea }

pub fn Position.square_of(self, person: Person) -> Square {
  match person {
    :sulker => @sulker
    :abe => @abe
    :bea => @bea
  }
}

// Says whether the position makes sense: everything is on the grass, the sulker's last two steps
// join up, and each friend has a square.
pub fn Position.fits(self, park: Park) -> Bool {
  park.is_grass(@sulker)
    and park.is_grass(@footprint)
    and park.is_grass(@cloud)
    and park.is_grass(@abe)
    and park.is_grass(@bea)
    and @sulker.distance_to(@footprint) == 1
    and @footprint.distance_to(@cloud) == 1
    and @abe != @bea
}

pub fn Position.attempt(self, park: Park, move: Move) -> Outcome {
  if @is_hug() { return :refused(:already_hugged) }
  :step(person, direction) = move else {
    if @turn == :sulker { return :refused(:sulker_must_step) }
    return :allowed(Position { ..self, turn: :sulker })
  }

  if person.side != @turn { return :refused(:wrong_side) }
  target = @square_of(person).toward(direction) else return :refused(:fence)
  if not park.is_grass(target) { return :refused(:tree) }
  if person.side == :friends {
    if target == @cloud { return :refused(:cloud) }
    if target == @abe or target == @bea { return :refused(:other_friend) }
  }

  :allowed(match person {
    :sulker => Position {
      ..self,
      sulker: target,
      footprint: @sulker,
      cloud: @footprint,
      turn: :friends,
    }
    :abe => Position { ..self, abe: target, turn: :sulker }
    :bea => Position { ..self, bea: target, turn: :sulker }
  })
}

// Who may step onto which square. This is kept apart from `attempt`, which it checks.
spec fn may_enter(park: Park, position: Position, person: Person, square: Square) -> Bool {
  park.is_grass(square) and match person {
    :sulker => position.turn == :sulker
    :abe => position.turn == :friends and square != position.cloud and square != position.bea
    :bea => position.turn == :friends and square != position.cloud and square != position.abe
  }
}

// The rules allow all that they should, and no more. Otherwise the computer could keep a promise by
// refusing the sulker a way out.
pub proof fn only_forbidden_moves_are_refused(park: Park, from: Position, move: Move) {
  spec is_open = match move {
    :wait => from.turn == :friends
    :step(person, direction) => any square: Square {
      is_one_step(from.square_of(person), direction, square)
        and may_enter(park, from, person, square)
    }
  }

  claim (from.attempt(park, move) is :allowed(_))
    == (is_open and from.sulker != from.abe and from.sulker != from.bea)
}

// A step takes the person that it names the way that it says, and moves nobody else.
pub proof fn a_move_does_what_it_says(park: Park, from: Position, move: Move, to: Position) {
  require from.attempt(park, move) == :allowed(to)

  claim if move is :step(:sulker, way) {
    is_one_step(from.sulker, way, to.sulker)
  } else {
    to.sulker == from.sulker
  }

  claim if move is :step(:abe, way) {
    is_one_step(from.abe, way, to.abe)
  } else {
    to.abe == from.abe
  }

  claim if move is :step(:bea, way) {
    is_one_step(from.bea, way, to.bea)
  } else {
    to.bea == from.bea
  }
}

// Says whether one turn can lead from the first position to the second.
pub spec fn leads_to(park: Park, from: Position, to: Position) -> Bool {
  opaque
  any move: Move { from.attempt(park, move) == :allowed(to) }
}

// What one turn can do, whichever move is made.
pub proof fn every_turn_is_fair(park: Park, from: Position, to: Position) {
  require from.fits(park), leads_to(park, from, to)

  claim not from.is_hug() and to.turn != from.turn

  // Nobody ends up in a tree.
  claim to.fits(park)

  // The sulker takes exactly one step, and the cloud follows his route.
  claim if from.turn == :sulker {
    from.sulker.distance_to(to.sulker) == 1
      and to.footprint == from.sulker
      and to.cloud == from.footprint
      and to.abe == from.abe
      and to.bea == from.bea
  }

  // The friends take at most one step between them.
  claim if from.turn == :friends {
    from.abe.distance_to(to.abe) + from.bea.distance_to(to.bea) <= 1
      and to.sulker == from.sulker
      and to.footprint == from.footprint
      and to.cloud == from.cloud
  }

  // A friend never walks under the cloud, so the friends' own turn never ends in a hug there.
  claim to.abe == from.abe or to.abe != to.cloud
  claim to.bea == from.bea or to.bea != to.cloud
  claim if from.turn == :friends and from.sulker == from.cloud { not to.is_hug() }
}

// What help says of doubling back. It takes him under the cloud, and the friends can't hug him on
// their next turn. But if one of them is already on that square, the step itself is a hug.
pub proof fn doubling_back_shelters_unless_a_friend_is_there(
  park: Park,
  from: Position,
  to: Position,
) {
  require from.fits(park), from.turn == :sulker, leads_to(park, from, to)
  require to.sulker == from.footprint

  claim to.sulker == to.cloud
  claim to.is_hug() == (from.abe == from.footprint or from.bea == from.footprint)
  claim every answered: Position {
    if leads_to(park, to, answered) { not answered.is_hug() }
  }
}
