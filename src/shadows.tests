import ./helpers { stacked }

fn shadows_of_cube(cell: Str) -> List<Text> {
  dark_squares(stacked([("ann", cell)]).pieces).keys().map(square => square.name())
}

test shadows_of_cube {
  "e5 1" => ["e 1", "5 1", "v 1"]
  "i5 1" => ["i 1", "5 1", "r 1"]
  "e9 1" => ["e 1", "9 1", "z 1"]
  "a1 1" => ["a 1", "1 1", "v 1"]
}

fn caster_names(column: Str) -> List<Text> {
  heap = stacked([
    ("ann", "e5 1, e6 1"),
    ("bo", "e2 1, e3 1"),
    ("cy", "f7 1, g7 1"),
    ("di", "b5 1, c5 1"),
  ])
  square = parse_square(column, "1") else panic("a bad square")
  casters(heap.pieces, square).map(caster => "{caster.piece.builder} {caster.cell.name()}")
}

test caster_names {
  "e" => ["bo e2 1", "ann e5 1"]
  "5" => ["di b5 1", "ann e5 1"]
  "v" => ["cy g7 1", "ann e5 1"]
  "a" => []
}

test "each square's name reads back as that square" (square: Square) {
  name = square.name()
  (column, level) = name.cut(' ')
  expect parse_square(column, level else "") == square
}
