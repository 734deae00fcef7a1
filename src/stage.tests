import ./helpers { cells_at }

const noon = Moment.from_seconds(1_800_000_000)

// Ann's piece 1 holds up Bo's piece 2, and her piece 3 stands apart.
fn built_at(time: Moment) -> Stage {
  var built = Stage()
  pieces: List<(Name, Str)> = [("ann", "e5 1, e5 2"), ("bo", "e5 3, e5 4"), ("ann", "g5 1, g5 2")]
  for i, (builder, cells) in pieces {
    built.put(Piece { id: i + 1, kind: :tin, builder, cells: cells_at(cells) }, time)
  }

  built
}

test "someone else's piece can be lifted only once they've been away for half an hour" {
  var built = built_at(noon)
  expect built.lift(3, "bo", noon + 30m - 1ms) fails :not_yours("ann")
  expect built.lift(3, "bo", noon - 24h) fails :not_yours("ann")  // The clock was set back.
  expect built.lift(3, "bo", noon + 30m).piece.id == 3
  expect built.lift(3, "bo", noon + 30m) fails :not_in_yard(3)
}

test "a piece isn't brought down, even if its builder is long gone" {
  var built = built_at(noon)
  expect built.lift(1, "ann", noon + 24h * 9_000) fails :holds_up(2, "bo")
}

test "the yard is swept when its last builder bows" {
  var built = built_at(noon)
  expect not built.bow("visitor", noon, 2) and not built.bow("ann", noon, 2)
  expect built.active_builders(noon) == ["bo"]
  expect built.bow("bo", noon, 2)
  expect built.id == 2 and built.dance == :ballet and built.heap.pieces.is_empty()
  expect built.bow("ann", noon, 2) fails :empty_yard
}

test "building again takes back a bow, and a builder who is away needn't bow" {
  var built = built_at(noon)
  expect not built.bow("ann", noon, 2)
  _ = built.lift(3, "ann", noon + 10m)
  expect not built.bow("bo", noon + 39m, 2)
  expect built.bow("bo", noon + 40m, 2)
}
