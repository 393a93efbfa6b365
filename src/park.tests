test "a step leads to the next square, and stops at the fence" {
  expect Direction.all.map(direction => Square(0, 0).toward(direction))
    == [none, Square(1, 0), Square(0, 1), none]
  expect Direction.all.map(direction => Square(6, 4).toward(direction))
    == [Square(6, 3), none, none, Square(5, 4)]
}

test "a park has seven trees, and no two side by side" (seed: Int) {
  var rng = random.new(seed)
  park = Park.random(edit rng)
  expect park.grass().size == 28
  for row in 0..height {
    for column in 0..width {
      expect park.is_grass(Square(column, row)) or not park.is_beside_tree(Square(column, row))
    }
  }
}
