import ./junk { Kind, PieceId }

test "the cart fits in 80 columns once its numbers have six digits" {
  load = List.filled_by(10, i => Junk(100_000 + i, if i % 2 == 0 { :drainpipe } else { :tin }))
  for line in cart_load(load) { expect line.size <= 80 }
}

test "any load fits in 80 columns, and shows each piece's label in order" (
  pieces: List<(PieceId, Kind)>,
) {
  load = pieces.map(((id, kind)) => Junk(id, kind))
  lines = cart_load(load)
  for line in lines { expect line.size <= 80 }

  drawing = lines.join(" ")
  labels = drawing.words().filter(word => not word.starts_with("[]"))
  expect labels.join(" ") == load.map(piece => piece.label()).join(" ")
}
