test parse {
  "n"         => :move(:step(:sulker, :north))
  "w"         => :move(:step(:sulker, :west))
  "  Down "   => :move(:step(:sulker, :south))
  "a e"       => :move(:step(:abe, :east))
  "bs"        => :move(:step(:bea, :south))
  "BEA\tleft" => :move(:step(:bea, :west))
  "wait"      => :move(:wait)
  ""          => :look
  "?"         => :help
  "help"      => :help
  "look"      => :look
  "hint"      => :hint
  "h"         => :hint
  "undo"      => :undo
  "again"     => :again
  "swap"      => :swap
  "next"      => :next
  "park 7"    => :park(7)
  "review"    => :review
  "Retry  9"  => :retry(9)
  "score"     => :score
  "quit"      => :quit
  "q"         => :quit
}

test "a line that's nearly a move isn't taken for one" {
  expect parse(each("a", "abe", "bea", "ne", "n e", "a n b s", "c n", "wait n", "é", "aé")) is none
}

test "a move's spelling reads back as that move" {
  move = Move.step(each(Person.all), each(Direction.all))
  expect parse(spelling(move)) == :move(move)
  expect parse(spelling(:wait)) == :move(:wait)
}

test "a park's number has to be in range" {
  expect parse("park 18446744073709551615") == :park(u64.max_value())
  expect parse(each("park", "park -1", "park x", "park 18446744073709551616")) is none
}

const direction_words: List<(Direction, Text)> = [
  (:north, "n north up"),
  (:east, "e east right"),
  (:south, "s south down"),
  (:west, "w west left"),
]

test "every word for a direction works, for everyone" {
  (way, words) = each(direction_words)
  for word in words.words() {
    expect parse(word) == :move(:step(:sulker, way))
    for name in ["a", "a ", "abe "] { expect parse("{name}{word}") == :move(:step(:abe, way)) }
    for name in ["b", "b ", "bea "] { expect parse("{name}{word}") == :move(:step(:bea, way)) }
  }
}

test "a shortened direction is a step that way, or else no command at all" {
  (way, words) = each(direction_words)
  (person, name) = each(
    (Person.sulker, ""),
    (Person.abe, "a"),
    (Person.abe, "a "),
    (Person.bea, "b"),
    (Person.bea, "b "),
  )
  for word in words.words() {
    for size in 1..word.size {
      line = "{name}{word.first_bytes(size)}"
      for typed in [line, line.upper_ascii()] {
        if parse(typed) is some(wanted) { expect wanted == :move(:step(person, way)) }
      }
    }
  }
}

test "a level is chosen by its name, and anything else lists the levels" {
  level = each(Level.all)
  expect parse(" Level  {level.name.upper_ascii()}") == :level(level)
  expect parse(each("level", "level silly", "level easy hard")) == :list_levels
}

test "a retry without just one number is still a retry, so that its refusal can say why" {
  rest = each("", "x", "-1", "+1", "1.0", "1 2", "9223372036854775808")
  expect parse("retry {rest}") == :retry(none)
}
