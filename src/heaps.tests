import ./helpers { cells_at, stacked }

const middle = Spot { x: 0, y: 0 }

test "a piece needs room, and something directly under one of its cubes" {
  expect stacked([("ann", "e5 1, e5 2"), ("bo", "e5 3, f5 3, g5 3")]) succeeds
  expect stacked([("ann", "e5 1, e5 2"), ("bo", "e5 2, e5 3")]) fails :in_the_way(1)
  expect stacked([("ann", "e5 2, e5 3")]) fails :in_mid_air
  expect stacked([("ann", "e5 1, e5 2"), ("bo", "f5 2, g5 2")]) fails :in_mid_air
  expect stacked([("ann", "e5 1, e5 2, e5 3, f5 3"), ("bo", "f5 2, g5 2")]) fails :in_mid_air
}

test "a lowered piece stops at the first thing that any of its cubes meets" {
  heap = stacked([("ann", "f5 1, f5 2, f5 3")])
  chair = heap.position(Junk(2, :chair), "bo", middle, none)
  expect chair.cells == cells_at("e5 3, e5 4, f5 4, f5 5")
  expect JunkHeap().position(Junk(2, :tin), "bo", middle, none).cells == cells_at("e5 1, e5 2")
}

test "a piece with a level can be tucked under an overhang" {
  var heap = stacked([("ann", "f5 1, f5 2, f5 3, e5 3")])
  tin = heap.position(Junk(2, :tin), "bo", middle, 0)
  heap.place(tin)
  expect heap.pieces[1].cells == cells_at("e5 1, e5 2")
}

test "a piece can't stick out of the yard" {
  expect JunkHeap().position(Junk(1, :broom), "ann", middle, 0) succeeds
  expect JunkHeap().position(Junk(1, :broom), "ann", Spot { x: 1, y: 1 }, 0) fails :outside
  expect JunkHeap().position(Junk(1, :broom), "ann", Spot { x: 0, y: -1 }, 0) fails :outside
  expect JunkHeap().position(Junk(1, :tin), "ann", middle, 10) succeeds
  expect JunkHeap().position(Junk(1, :tin), "ann", middle, 11) fails :too_high
}

fn ids(pieces: [Piece]) -> List<PieceId> { pieces.map(piece => piece.id) }

// Returns the pieces that are left, and those that fell.
fn after_removing(
  take heap: JunkHeap,
  id: PieceId,
  remover: Name,
) -> (List<PieceId>, List<PieceId>) {
  at = heap.pieces.find_where(piece => piece.id == id) else panic("there's no such piece")
  fallen = heap.remove(at, remover)
  (ids(heap.pieces), ids(fallen))
}

test "a removal brings down your own pieces, but is refused if someone else's is above them" {
  tower: List<(Name, Str)> = [("ann", "e5 1, e5 2"), ("ann", "e5 3, e5 4")]
  expect after_removing(stacked(tower), 1, "ann") == ([], [2])
  expect after_removing(stacked(tower + [("bo", "e5 5, e5 6")]), 1, "ann") fails :holds_up(3, "bo")
}

test "a piece that was tucked in later can take over the load" {
  heap = stacked([("ann", "e5 1, e5 2"), ("bo", "e5 3, f5 3"), ("ann", "f5 1, f5 2")])
  expect after_removing(heap, 1, "ann") == ([3, 2], [])
}

test "two pieces that rest only on each other aren't supported" {
  // The third piece sits on the hook's foot, and under its top.
  heap =
    stacked([("ann", "e5 1, e5 2"), ("ann", "f5 3, e5 3, e5 4, e5 5, f5 5"), ("bo", "f5 4, g5 4")])
  expect after_removing(heap, 1, "ann") fails :holds_up(3, "bo")
  expect after_removing(heap, 2, "bo") == ([1], [3])
}
