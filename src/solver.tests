import ./helpers { heading_east, park_of }
import ./park { Square }

// A plain version of the whole game, which shares no rules with the real one. It searches forward.
type Spot = (Int, Int)
data Scene { route: [Spot; 3], friends: [Spot; 2], is_sulkers_turn: Bool }
type Model { grass: List<Spot>, known: Map<(Scene, Int), Bool> = Map() }

fn Model.beside(self, spot: Spot) -> List<Spot> {
  @grass.filter(other => (other.0 - spot.0).abs() + (other.1 - spot.1).abs() == 1)
}

fn Model.next_scenes(self, scene: Scene) -> List<Scene> {
  [two_ago, one_ago, now] = scene.route
  if scene.is_sulkers_turn {
    return @beside(now)
      .map(next => Scene { ..scene, route: [one_ago, now, next], is_sulkers_turn: false })
  }

  waited = Scene { ..scene, is_sulkers_turn: true }
  var scenes: List<Scene> = [waited]
  for mover in 0..2 {
    for next in @beside(scene.friends[mover]) {
      if next == two_ago or scene.friends.has(next) { continue }
      var moved = waited
      moved.friends[mover] = next
      scenes.push(moved)
    }
  }

  scenes
}

fn Model.can_hug(edit self, scene: Scene, turns: Int) -> Bool {
  if scene.friends.has(scene.route[2]) { return turns >= 0 }
  if turns <= 0 { return false }
  if @known.get((scene, turns)) is some(answer) { return answer }
  answers = @next_scenes(scene).map(next => @can_hug(next, turns - 1))
  is_forced = if scene.is_sulkers_turn { not answers.has(false) } else { answers.has(true) }
  @known[(scene, turns)] = is_forced
  is_forced
}

fn spot_of(square: Square) -> Spot { (Int(square.column), Int(square.row)) }

test "every count agrees with a plain search" {
  garden = match each(0..4) {
    0 => park_of(["......"])
    1 => park_of(["...", ".#.", "..."])
    2 => park_of(["...", "...", "..."])
    else => park_of([".....", ".#..#", "...##"])
  }

  solution = solve(garden) else panic("the friends can always reach him here")
  var model = Model { grass: garden.grass().map(spot_of) }
  for position, turns in solution.turns {
    scene = Scene {
      route: [spot_of(position.cloud), spot_of(position.footprint), spot_of(position.sulker)],
      friends: [spot_of(position.abe), spot_of(position.bea)],
      is_sulkers_turn: position.turn == :sulker,
    }

    expect model.can_hug(scene, turns) and not model.can_hug(scene, turns - 1)
  }
}

test "a sulker with a friend on each side has one turn left" {
  solution = solve(park_of(["....."])) else panic("the friends can always reach him here")
  expect solution.turns_left(heading_east(Square(1, 0), Square(3, 0))) == 1
}

test "a park that's cut in two has no solution" { expect solve(park_of(["...#..."])) is none }

test "the best sulker hides under his cloud, and the best friends hug when they can" {
  solution = solve(park_of(["....."])) else panic("the friends can always reach him here")
  position = heading_east(Square(3, 0), Square(4, 0))
  expect solution.best_move(position) == :step(:sulker, :west)
  expect solution.best_move(Position { ..position, turn: :friends }) == :step(:abe, :west)
}
