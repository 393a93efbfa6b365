import ./helpers { heading_east, park_of }

fn lawn() -> Park {
  park_of([".......", "..#....", ".......", ".....#.", "......."])
}

fn top_row(position: Position) -> Text { draw(lawn(), position).lines()[1].first_bytes(13) }

test "the picture shows everyone, the cloud and the trees" {
  expect draw(lawn(), heading_east(Square(0, 2), Square(6, 4))) == """
    +---------------------+
    |(~) :  S  .  .  .  . |   S   the sulker
    | .  . ### .  .  .  . |  A B  Abe and Bea
    | A  .  .  .  .  .  . |  (~)  the cloud
    | .  .  .  .  . ### . |   :   where it goes next
    | .  .  .  .  .  .  B |  ###  a tree
    +---------------------+
    """
}

test "the cloud hides nobody, and a hug has its own mark" {
  position = heading_east(Square(0, 0), Square(3, 0))
  expect top_row(position) == "|(A) :  S  B "
  expect top_row(Position { ..position, cloud: Square(2, 0) }) == "| A  : (S) B "
  expect top_row(Position { ..position, bea: Square(2, 0) }) == "|(A) :  @  . "
  expect top_row(Position { ..position, bea: Square(1, 0) }) == "|(A) B  S  . "
  expect top_row(Position { ..position, sulker: Square(0, 0) }) == "|(@) :  .  B "
}
