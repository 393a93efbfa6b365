test parse {
  "n"         => :move(:step(:sulker, :north))
  "w"         => :move(:step(:sulker, :west))
  "  Down "   => :move(:step(:sulker, :south))
  "a e"       => :move(:step(:abe, :east))
  "bs"        => :move(:step(:bea, :south))
  "BEA\tleft" => :move(:step(:bea, :west))
  "wait"      => :move(:wait)
  ""          => :look
  "?"         => :help
  "quit"      => :quit
}

test "a line that's nearly a move isn't taken for one" {
  expect parse(each("a", "abe", "bea", "ne", "n e", "a n b s", "c n", "wait n", "é", "aé")) is none
}

test "a move's spelling reads back as that move" {
  move = Move.step(each(Person.all), each(Direction.all))
  expect parse(spelling(move)) == :move(move)
  expect parse(spelling(:wait)) == :move(:wait)
}

test "a park's number has to be in range" {
  expect parse("park 18446744073709551615") == :park(u64.max_value())
  expect parse(each("park", "park -1", "park x", "park 18446744073709551616")) is none
}
